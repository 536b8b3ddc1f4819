// Compares the built program, on large registers, with aligning every entry by the scalar aligner.
// This uses none of the search, and chooses the candidates by its own copy of the rule.
import error
import exec
import io
import parallel
import system
import ../src/align
import ../src/conflicts
import ../src/inscription { Mark }
import ../src/profile { Profile }
import ../src/register { Register }
import ../src/restore
import ../src/stone_dates { StoneDates }
import ../src/wordings { Wordings }

const generator: [u8] = embed "cemetery.py"

// The numbers of entries and of stones.
const trials: [(Int, Int); 3] = [(2000, 80), (20_000, 12), (100_000, 2)]

// Each candidate's id, score and restored text, on a line.
fn expected_candidates(marks: [Mark], register: Register) -> List<Text> {
  stone = Profile.of(marks)
  everyone = List.filled_by(register.rows.size, index => index)
  scores = parallel.map(everyone, index => align.score(stone, Wordings.of(register.entry(index))))
  least = align.score(stone, Wordings.of_nobody()) + 12 + 24 + 24
  stone_dates = StoneDates.of(marks)
  possible = everyone.filter(
    index => conflicts.is_possible(stone_dates.for_entry(register, index), register.life(index))
  )

  var shown = Set<Int>()
  for group in [everyone, possible] {
    best = group.map(index => scores[index]).max() else continue
    if best >= least {
      shown.extend(group.filter(index => scores[index] >= best - 12))
    }
  }

  shown.keys().sorted_by(index => (-scores[index], index)).map(index => {
    alignment = align.trace_best(stone, Wordings.of(register.entry(index)))
    restored = restore.restored_text(marks, alignment).utf8_lossy()
    "{register.id(index)} {scores[index]} {restored}"
  })
}

fn printed_candidates(report: Str) -> List<Text> {
  lines = report.lines()
  var candidates = List<Text>()
  for at, line in lines {
    if line.cut_text("(score ").1 is some(score) {
      candidates.push("{line.cut(':').0.trim()} {score.trim_suffix(")")} {lines[at + 1][4..]}")
    }
  }

  candidates
}

fn run_trial(program: Path, entry_count: Int, stone_count: Int) {
  _ = exec.output("python3 cemetery.py {entry_count} {stone_count}", timeout: 10m)
  reports = exec.output("{program} register.csv stones.txt", timeout: 10m)
  entries = register.parse(io.read_text("register.csv"))
  stones = io.read_text("stones.txt")
  printed = reports.split_text("\n\n").map(report => printed_candidates(report))
  for at, transcript in inscription.transcripts(stones) {
    expected = expected_candidates(transcript.parse().marks, entries)
    if printed[at] != expected {
      fail error.other("{transcript.lines}: expected {expected}, but got {printed[at]}")
    }
  }

  Console.print("{stone_count} stones agree on {entry_count} entries")
}

fn main() {
  program = Env.get("PROGRAM") else fail error.other("PROGRAM isn't set")
  io.save("cemetery.py", generator)
  for (entry_count, stone_count) in trials { run_trial("{program}", entry_count, stone_count) }
}
