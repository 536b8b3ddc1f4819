// What the lanes chose at each point, with a bit for each lane, so that any lane's best wording can
// be traced without aligning it again. Ties go the same way as in align.stet.
import ./align { Alignment, Step }
import ./course { Course }
import ./lanes { Bundle }
import ./lexicon { longest_wording }
import ./wordings { Role }

pub type Mask = u32

// The lanes whose best way to a seam, with one more symbol, adds it there or pairs it with the cell
// before. Any other drops that cell.
pub data Move { added: Mask, paired: Mask }

// The lanes whose best way to start a phrase at a seam is a space after the last one, or straight
// after it. Any other makes a detour from the last seam at which its score was a new high.
pub data Start { parted: Mask, joined: Mask, is_high: Mask }

// A run of items that's reused, so that it needn't be cleared.
pub type Tape<T> { items: List<T> = [], used: Size = 0 }

pub inline fn Tape.next<T: Plain>(edit self, size: Size, blank: T) -> edit [T] {
  if @items.size < @used + size { @items.grow_to(@used + size, blank) }
  @used += size
  @items[@used - size..@used]
}

// The tapes have an item for each seam from the slot's `from`. These say where those begin.
data SlotRecord { role: Role, from: Size, starts: Size, first_bundle: Size }
data BundleRecord { phrases: Bundle, moves: Size, wins: Size }

pub type Trail {
  pub starts: Tape<Start> = Tape {},
  pub moves: Tape<[Move; 4]> = Tape {},  // For each four symbols of a bundle.
  pub wins: Tape<Mask> = Tape {},        // Where a bundle beat all that came before it in its slot.
  slots: List<SlotRecord> = [],
  bundles: List<BundleRecord> = [],
  steps: List<Step> = [],
}

pub fn Trail.new() -> Trail { Trail {} }

pub fn Trail.clear(edit self) {
  @slots.clear()
  @bundles.clear()
  (@starts.used, @moves.used, @wins.used) = (0, 0, 0)
}

// Keeps just the opening, which is the first slot, and serves for every batch.
pub fn Trail.rewind(edit self) {
  second = @slots.get(1) else return
  bundle = @bundles[second.first_bundle]
  (@starts.used, @moves.used, @wins.used) = (second.starts, bundle.moves, bundle.wins)
  @bundles.truncate(second.first_bundle)
  @slots.truncate(1)
}

pub fn Trail.begin_slot(edit self, role: Role, from: Size) {
  @slots.push(SlotRecord { role, from, starts: @starts.used, first_bundle: @bundles.size })
}

pub fn Trail.begin_bundle(edit self, phrases: Bundle) {
  @bundles.push(BundleRecord { phrases, moves: @moves.used, wins: @wins.used })
}

// A walk from the stone's end to its start, which fills `steps` from its end too.
data Walk { at: Size, first_step: Size }

// Traces a lane whose wording ends at the seam `end`.
pub fn Trail.trace(edit self, course: Course, lane: Size, end: Size, score: Int) -> Alignment {
  marks = course.surface.marks
  room = marks.size + longest_wording
  if @steps.size < room { @steps.grow_to(room, :aside) }
  edit steps = @steps[..]
  var starts = List.filled(course.surface.mark_count + 1, u32(steps.size))
  var walk = Walk { at: marks.size, first_step: steps.size }
  walk.pass_to(end, marks, edit steps, edit starts)

  var end_bundle = @bundles.size
  for slot in reverse @slots {
    // The opening has a lane for each of its phrases.
    own_lane = if slot.role == :opening { course.stock.opening_lanes[walk.at] } else { lane }
    bit = u32(1) << own_lane
    bundles = @bundles[slot.first_bundle..end_bundle]
    end_bundle = slot.first_bundle
    bundle = bundles.last_where(bundle => @wins.items[bundle.wins + walk.at - slot.from] & bit != 0)
      else continue

    seams = marks.size + 1 - slot.from
    for index, symbol in reverse course.lexicon.symbols_of(bundle.phrases[own_lane]) {
      first_move = bundle.moves + (index >> 2) * seams - slot.from
      loop {
        move = @moves.items[first_move + walk.at][index & 3]
        if move.added & bit != 0 {
          walk.first_step -= 1
          steps[walk.first_step] = :added(slot.role, symbol)
          break
        }

        if move.paired & bit != 0 {
          walk.cross(:paired(slot.role, symbol), marks, edit steps, edit starts)
          break
        }

        walk.cross(:dropped(slot.role), marks, edit steps, edit starts)
      }
    }

    first_start = slot.starts - slot.from
    start = @starts.items[first_start + walk.at]
    if start.parted & bit != 0 {
      walk.cross(:parting, marks, edit steps, edit starts)
    } else if start.joined & bit == 0 {
      while @starts.items[first_start + walk.at].is_high & bit == 0 {
        walk.cross(:aside, marks, edit steps, edit starts)
      }
    }
  }

  walk.pass_to(0, marks, edit steps, edit starts)
  first_step = u32(walk.first_step)
  for edit start in starts { start -= first_step }
  Alignment { score, steps: steps[walk.first_step..], starts }
}

// `marks` has each cell's mark. A mark's first cell is crossed last, so that sets its start.
inline fn Walk.cross(edit self, step: Step, marks: [u32], edit steps: [Step], edit starts: [u32]) {
  @at -= 1
  @first_step -= 1
  steps[@first_step] = step
  starts[marks[@at]] = u32(@first_step)
}

inline fn Walk.pass_to(
  edit self,
  seam: Size,
  marks: [u32],
  edit steps: [Step],
  edit starts: [u32],
) {
  for _ in seam..@at { @cross(:aside, marks, edit steps, edit starts) }
}
