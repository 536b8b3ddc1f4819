// Scores many entries, most of which will fall short. The slots are run in legs, and after each the
// entries that can still reach their floors are gathered into full batches for the next.
import ./batch { Batch, Course, Runner }
import ./lanes { Aligner, lanes }
import ./lexicon { Field }
import ./wordings { Role }

pub data Scored { index: Size, score: Int }

// The first slot of each leg after the given name's. A leg ends where many entries drop out, or
// before slots that many have no phrases for.
const leg_starts: [Role; 5] = [
  :surname,
  :birth_numbers,
  :birth_year,
  :death_month,
  :death_day_after,
]

fn roles_of(leg: Size) -> [Role] {
  end = if leg_starts.get(leg + 1) is some(next) { Int(next) } else { Role.all.size }
  Role.all[Int(leg_starts[leg])..end]
}

// The batch that's being filled for each leg.
pub type Relay { waiting: List<Batch>, given_names: Batch }

pub fn Relay.new() -> Relay {
  Relay { waiting: leg_starts.map(_ => Batch.new()), given_names: Batch.new() }
}

// Starts the runners off. Each one that reaches its floor is added to `finished`, now or later.
// Neighbors that have the same given name share a lane for it.
pub fn Relay.add(
  edit self,
  course: Course,
  runners: [Runner],
  edit aligner: Aligner,
  edit finished: List<Scored>,
) {
  var first: Size = 0, leaders = List<Runner>(), arrivals = List<(u8, Runner)>()
  while first < runners.size {
    leaders.clear()
    arrivals.clear()
    for runner in runners[first..] {
      if edit leaders.last() is some(leader) and given_of(leader) == given_of(runner) {
        leader.need = min(leader.need, runner.need)
      } else if leaders.size < lanes {
        leaders.push(runner)
      } else {
        break
      }

      arrivals.push((u8(leaders.size - 1), runner))
    }

    first += arrivals.size
    @given_names.start(course, leaders)
    @given_names.add_slot(course, :given, edit aligner)
    for edit arrival in arrivals {
      leader = @given_names.runners[arrival.0]
      arrival.1.peak = leader.peak
      arrival.1.need += leader.need - leaders[arrival.0].need
    }

    arrivals.retain(arrival => not arrival.1.is_out())
    pass_on(course, @given_names, arrivals, edit @waiting, edit aligner, edit finished)
  }
}

fn given_of(runner: Runner) -> u32 { runner.keys[Int(Field.given)] }

// Runs the batches that aren't full.
pub fn Relay.finish(edit self, course: Course, edit aligner: Aligner, edit finished: List<Scored>) {
  for leg in 0..leg_starts.size {
    if not @waiting[leg].runners.is_empty() {
      run_leg(course, edit @waiting[leg..], edit aligner, edit finished)
    }
  }
}

// Hands runners to the first of the remaining legs, and runs it whenever it's full.
fn pass_on(
  course: Course,
  from: Batch,
  arrivals: [(u8, Runner)],
  edit legs: [Batch],
  edit aligner: Aligner,
  edit finished: List<Scored>,
) {
  var done: Size = 0
  while done < arrivals.size {
    fitting = arrivals[done..].first_items(lanes - legs[0].runners.size)
    legs[0].take_over(from, fitting)
    done += fitting.size
    if legs[0].runners.size == lanes { run_leg(course, edit legs, edit aligner, edit finished) }
  }
}

// Runs the first of the remaining legs, and empties its batch.
fn run_leg(course: Course, edit legs: [Batch], edit aligner: Aligner, edit finished: List<Scored>) {
  leg = leg_starts.size - legs.size
  for role in roles_of(leg) { legs[0].add_slot(course, role, edit aligner) }

  if legs.size == 1 {
    scores = legs[0].scores()
    for lane, runner in legs[0].runners {
      if not runner.is_out() {
        finished.push(Scored { index: runner.index, score: scores[lane] })
      }
    }
  } else {
    var to_next = List<(u8, Runner)>(), past_next = List<(u8, Runner)>()
    to_next.reserve(lanes)
    past_next.reserve(lanes)
    for lane, runner in legs[0].runners {
      if runner.is_out() { continue }
      if legs.size == 2 or has_phrases(course, runner, roles_of(leg + 1)) {
        to_next.push((u8(lane), runner))
      } else {
        past_next.push((u8(lane), runner))
      }
    }

    pass_on(course, legs[0], to_next, edit legs[1..], edit aligner, edit finished)
    pass_on(course, legs[0], past_next, edit legs[2..], edit aligner, edit finished)
  }

  legs[0].clear()
}

fn has_phrases(course: Course, runner: Runner, roles: [Role]) -> Bool {
  roles.any(role => {
    phrases = course.lexicon.choices[course.lexicon.choice(runner.keys, role)]
    phrases.first != phrases.end
  })
}
