// Compares what was read at each mark with what an entry's best wording has there.
import ./align { Alignment, Step }
import ./inscription { Mark, Stretch, outline }
import ./wordings { Role }
import ./words { first_word }

// `steps` has the wording's steps at each mark, and `leading` those before the first.
pub data Overlay { marks: [Mark], steps: List<[Step]>, leading: [Step] }

pub fn Overlay.of(marks: [Mark], alignment: Alignment) -> Overlay {
  Overlay { marks, steps: alignment.by_mark(), leading: alignment.leading() }
}

pub fn Overlay.has_role_at(self, at: Size, role: Role) -> Bool {
  @steps[at].any(step => step.role() == role)
}

// The marks that a phrase touches.
pub fn Overlay.stretch_of(self, role: Role) -> Stretch? {
  first = try @steps.find_where(of_mark => of_mark.any(step => step.role() == role))
  last = try @steps.find_last_where(of_mark => of_mark.any(step => step.role() == role))
  Stretch { first, end: last + 1 }
}

// The marks that part two phrases, which may share a gap.
pub fn Overlay.between(self, earlier: Stretch, later: Stretch) -> [Mark] {
  @marks[min(earlier.end, later.first)..later.first]
}

pub fn Overlay.count_read(self, stretch: Stretch) -> Int {
  var count = 0
  for at in stretch.first..stretch.end {
    if @marks[at].is_letter() and @is_as_read(at) { count += 1 }
  }

  count
}

// Whether the wording has what was read at this mark, or one of its alternatives.
pub fn Overlay.is_as_read(self, at: Size) -> Bool {
  align.paired_symbol(@steps[at]) is some(symbol) and @marks[at].shows(symbol)
}

// Weather can explain a letter that looks like another, but not one that's unlike it, missing or
// left over. Those may be the difference between two names, as in JOAN and JOHN.
pub fn Overlay.differs(self, stretch: Stretch) -> Bool {
  if @is_left_over(stretch.first - 1) or @is_left_over(stretch.end) { return true }

  for at in stretch.first..stretch.end {
    if @marks[at].is_gap() { continue }
    for step in @steps[at] {
      match step {
        :paired(_, symbol) => if not @marks[at].may_have_been(symbol) { return true }
        :added(_, symbol) => if symbol != ' ' { return true }
        :dropped(_) => if @marks[at].is_letter() { return true }
        :parting | :aside => {}
      }
    }
  }

  false
}

fn Overlay.is_left_over(self, at: Int) -> Bool {
  @marks.get(at)?.is_letter() == true and @steps[at].has(:aside)
}

// The next word may be lost in a gap that the given names only partly fill.
pub fn Overlay.clear_word_after(self, given: Stretch) -> Text? {
  if @steps[given.end - 1].last()?.role() != :given { return none }
  if not (try @marks.get(given.end)).is_space() { return none }

  word = first_word(@marks[given.end + 1..], :at_space)
  if word.any(mark => mark.is_worn()) { none } else { outline(word) }
}

// An opening leads up to the owner, whoever was named before it. But a worn HERE LIETH THE BODY OF
// may have been stretched over SON OF, so this is 0 if the opening isn't what was read.
pub fn Overlay.opening_end(self) -> Size {
  opening = @stretch_of(:opening) else return 0
  if @differs(opening) { 0 } else { opening.end }
}
