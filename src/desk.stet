// Hands numbered jobs to the cores, and prints their reports in order. One stone can take as long
// as hundreds of others, so the cores don't wait for it, and the reports that overtake it are held
// here.

pub type Desk { count: Size, taken: Size = 0, printed: Size = 0, early: Map<Int, List<u8>> = Map() }

pub locked port Jobs = Desk { take_next, hand_in }

pub fn Desk.new(count: Size) -> Desk { Desk { count } }

pub fn Desk.take_next(edit self) -> Size? {
  if @taken == @count { return none }
  @taken += 1
  @taken - 1
}

pub fn Desk.hand_in(edit self, number: Size, reports: [u8]) {
  if number != @printed {
    @early[number] = reports
    return
  }

  Stdout.write(reports)
  @printed += 1
  while @early.swap_remove(@printed) is some(held) {
    Stdout.write(held)
    @printed += 1
  }
}
