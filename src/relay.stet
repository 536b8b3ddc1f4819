// Tightens the bounds of many entries, most of which will fall short of a floor. The slots are run
// in legs, and after each the entries that can still reach it are gathered into full heats for the
// next.
import ./byte_lanes { width }
import ./course { Course, Runner }
import ./heat { Heat, Scratch }
import ./lexicon { Field }
import ./stencils { Stencils }
import ./wordings { Role }

// The first slot of each leg after the given name's. A leg ends where many entries drop out, or
// before slots that many have no phrases for.
const leg_starts: [Role; 5] = [
  :surname,
  :birth_numbers,
  :birth_year,
  :death_month,
  :death_day_after,
]

fn roles_of(leg: Size) -> [Role] {
  end = if leg_starts.get(leg + 1) is some(next) { Int(next) } else { Role.all.size }
  Role.all[Int(leg_starts[leg])..end]
}

pub data Race { course: read Course, stencils: read Stencils, floor: Int }

pub data Finisher { index: u32, bound: i16, has_birthday: Bool }

fn Finisher.of(race: Race, runner: Runner, bound: i16) -> Finisher {
  Finisher { index: runner.index, bound, has_birthday: has_birthday(race, runner) }
}

// Most entries have no month of birth, and so have nothing for the slots of its day either.
fn has_birthday(race: Race, runner: Runner) -> Bool {
  race.course.lexicon.has_phrases(runner.keys, :birth_month)
}

// Runners, with the lanes that they leave.
data Handover { lanes: List<u8> = [], runners: List<Runner> = [] }

inline fn Handover.add(edit self, lane: Size, runner: Runner, bound: i16) {
  @lanes.push(u8(lane))
  @runners.push(Runner { ..runner, bound })
}

fn Handover.clear(edit self) {
  @lanes.clear()
  @runners.clear()
}

// `heat` is being filled. The others are room for its runners as they go to the next leg, or past
// it.
data Leg {
  heat: Heat = Heat.new(),
  to_next: Handover = Handover {},
  past_next: Handover = Handover {},
}

pub type Relay {
  given_names: Leg = Leg {},
  legs: List<Leg> = leg_starts.map(_ => Leg {}),
  scratch: Scratch = Scratch.new(),
}

pub fn Relay.new() -> Relay { Relay {} }

// Starts the runners off. Each that may reach the floor is added to `finished`, now or later, with
// a bound that's nearly always its score. Neighbors that have the same given name share a lane for
// it.
pub fn Relay.add(edit self, race: Race, runners: [Runner], edit finished: List<Finisher>) {
  var at: Size = 0, leaders = List<Runner>()
  given_fits = race.stencils.for_slot(:given).fits[..]
  surname_fits = race.stencils.for_slot(:surname).fits[..]
  edit heat = @given_names.heat
  edit waiting = @given_names.past_next
  edit going_on = @given_names.to_next
  while at < runners.size {
    leaders.clear()
    waiting.clear()
    for runner in runners[at..] {
      if not (given_fits[given_of(runner)] and surname_fits[runner.keys[Int(Field.surname)]]) {
        // The name is too long for bytes, so the bound stays as it is.
        finished.push(Finisher.of(race, runner, runner.bound))
      } else if edit leaders.last() is some(leader) and given_of(leader) == given_of(runner) {
        leader.bound = max(leader.bound, runner.bound)
        waiting.add(leaders.size - 1, runner, runner.bound)
      } else if leaders.size < width {
        waiting.add(leaders.size, runner, runner.bound)
        leaders.push(runner)
      } else {
        break
      }

      at += 1
    }

    stock = race.course.stock
    heat.start(race.course, leaders, seam => stock.opening[seam] - stock.earned[seam])
    heat.add_slot(race.course, :given, race.stencils.for_slot(:given), race.floor, edit @scratch)
    going_on.clear()
    for index, runner in waiting.runners {
      lane = waiting.lanes[index]
      bound = runner.bound + (heat.bounds[lane] - leaders[lane].bound)
      if bound >= race.floor { going_on.add(lane, runner, bound) }
    }

    pass_on(race, heat, going_on, edit @legs, edit @scratch, edit finished)
  }
}

fn given_of(runner: Runner) -> u32 { runner.keys[Int(Field.given)] }

const death_day_roles: [Role; 4] = [:death_numbers, :death_day, :death_month, :death_day_after]

// Tightens the bounds for each day of the year, by running its four slots together. Apart, each of
// them can count the same digits.
pub fn Relay.tighten_days(edit self, edit course: Course, stencils: Stencils) {
  sums = course.bounds.by_key[Int(Field.death_day)]
  days =
    List.filled_by(sums.size, key => Runner { keys: [u32(key); 8], index: 0, bound: sums[key] })
  var gains = List<i16>()
  edit heat = @given_names.heat
  for part in days.chunks(width) {
    heat.start(course, part, _ => 0)
    for role in death_day_roles {
      heat.add_slot(course, role, stencils.for_slot(role), Int.min_value(), edit @scratch)
    }

    gains.extend(heat.bounds[..part.size])
  }

  course.bounds.tighten(:death_day, gains)
  course.bounds.tighten(:birth_day, gains.map(gain => max(gain - birth_premium, 0)))
}

// A birth has the same phrases as a death, and each costs at least this much more.
const birth_premium = 2

expect death_day_roles.all(death => {
  birth = Role.all[Int(death) - Int(Role.death_numbers) + Int(Role.birth_numbers)]
  birth.used >= death.used + birth_premium and birth.detour >= death.detour
})

// Runs the heats that aren't full.
pub fn Relay.finish(edit self, race: Race, edit finished: List<Finisher>) {
  for leg in 0..@legs.size {
    if not @legs[leg].heat.runners.is_empty() {
      run_leg(race, edit @legs[leg..], edit @scratch, edit finished)
    }
  }
}

// Hands runners to the first of the remaining legs, and runs it whenever it's full.
fn pass_on(
  race: Race,
  from: Heat,
  handover: Handover,
  edit legs: [Leg],
  edit scratch: Scratch,
  edit finished: List<Finisher>,
) {
  var done: Size = 0
  while done < handover.runners.size {
    end = min(handover.runners.size, done + width - legs[0].heat.runners.size)
    legs[0].heat.take_over(from, handover.lanes[done..end], handover.runners[done..end])
    done = end
    if legs[0].heat.runners.size == width { run_leg(race, edit legs, edit scratch, edit finished) }
  }
}

// Runs the first of the remaining legs, and empties its heat.
fn run_leg(race: Race, edit legs: [Leg], edit scratch: Scratch, edit finished: List<Finisher>) {
  number = leg_starts.size - legs.size
  for role in roles_of(number) {
    legs[0].heat.add_slot(race.course, role, race.stencils.for_slot(role), race.floor, edit scratch)
  }

  if legs.size == 1 {
    legs[0].heat.finish(race.course)
    for lane, runner in legs[0].heat.runners {
      bound = legs[0].heat.bounds[lane]
      if bound >= race.floor { finished.push(Finisher.of(race, runner, bound)) }
    }
  } else {
    sort_out(race, leg_starts[number + 1] == :birth_numbers, edit legs[0])
    pass_on(race, legs[0].heat, legs[0].to_next, edit legs[1..], edit scratch, edit finished)
    pass_on(race, legs[0].heat, legs[0].past_next, edit legs[2..], edit scratch, edit finished)
  }

  legs[0].heat.clear()
}

fn sort_out(race: Race, is_birth_next: Bool, edit leg: Leg) {
  leg.to_next.clear()
  leg.past_next.clear()
  for lane, runner in leg.heat.runners {
    bound = leg.heat.bounds[lane]
    if bound < race.floor { continue }
    if is_birth_next and not has_birthday(race, runner) {
      leg.past_next.add(lane, runner, bound)
    } else {
      leg.to_next.add(lane, runner, bound)
    }
  }
}
