// Compares the built program, on large registers, with aligning every entry by the scalar aligner.
// This uses none of the search, and chooses the candidates by its own copy of the rule.
import error
import exec
import io
import parallel
import system
import ../src/align
import ../src/alphabet
import ../src/conflicts
import ../src/inscription { Mark }
import ../src/own_surnames
import ../src/people
import ../src/profile { Profile }
import ../src/register { Entry, Register }
import ../src/restore
import ../src/stone_dates { StoneDates }
import ../src/wordings { Wordings }

const generator: [u8] = embed "cemetery.py"

// The numbers of entries, of stones for one person, and of stones for four.
const trials: [(Int, Int, Int); 3] = [(2000, 80, 15), (20_000, 12, 2), (100_000, 2, 0)]

// Each candidate's id, score and restored text, on a line. `family` has the surnames that earlier
// people gave, and gains this one's. The generator writes each surname in only one way.
fn expected_candidates(marks: [Mark], register: Register, edit family: Set<u32>) -> List<Text> {
  stone = Profile.of(marks)
  everyone = List.filled_by(register.rows.size, index => index)
  scores = parallel.map(everyone, index => align.score(stone, wordings_of(register, index, family)))
  least = align.score(stone, Wordings.of_nobody()) + 12 + 24 + 24
  stone_dates = StoneDates.of(marks)
  possible = everyone.filter(
    index => conflicts.is_possible(stone_dates.for_entry(register, index), register.life(index))
  )

  var shown = Set<Int>()
  for group in [everyone, possible] {
    best = group.map(index => scores[index]).max() else continue
    if best >= least {
      shown.extend(group.filter(index => scores[index] >= best - 12))
    }
  }

  // Beside anyone who may have only a relative's surname is everyone who has the stone's.
  for index in shown.keys() {
    entry = register.entry(index)
    alignment = align.trace_best(stone, wordings_of(register, index, family))
    word = own_surnames.other_surname(marks, entry, alignment) else continue
    shown.extend(possible.filter(other => {
      own = register.entry(other)
      alphabet.text_of(own.surname) == word and first_name(own) == first_name(entry)
    }))
  }

  order = shown.keys().sorted_by(index => (-scores[index], index))
  alignments = order.map(index => align.trace_best(stone, wordings_of(register, index, family)))
  if order.first() is some(best) {
    surname = register.rows[best].surname
    is_shared = everyone.all(
      index => scores[index] < scores[best] - 12 or register.rows[index].surname == surname
    )
    if is_shared and own_surnames.is_sure(marks, register.entry(best), alignments[0]) {
      family.add(surname)
    }
  }

  List.filled_by(order.size, at => {
    restored = restore.restored_text(marks, alignments[at]).utf8_lossy()
    "{register.id(order[at])} {scores[order[at]]} {restored}"
  })
}

fn first_name(entry: Entry) -> Text { alphabet.text_of(entry.given).cut(' ').0 }

fn wordings_of(register: Register, index: Size, family: Set<u32>) -> Wordings {
  Wordings.of(register.entry(index), family.has(register.rows[index].surname))
}

fn printed_candidates(report: Str) -> List<Text> {
  lines = report.lines()
  var candidates = List<Text>()
  for at, line in lines {
    if line.cut_text("(score ").1 is some(score) {
      candidates.push("{line.cut(':').0.trim()} {score.trim_suffix(")")} {lines[at + 1][4..]}")
    }
  }

  candidates
}

fn run_trial(program: Path, entry_count: Int, stone_count: Int, family_count: Int) {
  _ = exec.output("python3 cemetery.py {entry_count} {stone_count} {family_count}", timeout: 10m)
  reports = exec.output("{program} register.csv stones.txt", timeout: 10m)
  entries = register.parse(io.read_text("register.csv"))
  stones = io.read_text("stones.txt")
  printed = reports.split_text("\n\n").map(report => printed_candidates(report))
  var at: Size = 0
  for transcript in inscription.transcripts(stones) {
    var family = Set<u32>()
    for person in people.of_stone(transcript.parse()) {
      expected = expected_candidates(person.marks, entries, edit family)
      if printed[at] != expected {
        fail error.other("{transcript.lines}: expected {expected}, but got {printed[at]}")
      }

      at += 1
    }
  }

  Console.print("{at} people agree on {entry_count} entries")
}

fn main() {
  program = Env.get("PROGRAM") else fail error.other("PROGRAM isn't set")
  io.save("cemetery.py", generator)
  for (entries, stones, families) in trials { run_trial("{program}", entries, stones, families) }
}
