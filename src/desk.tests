import cores

fn printed() -> List<u8> { Stdout.write.calls.map(call => call.args.data[0]) }

test "reports that come early wait for their turn" (order: [u8; 5]) {
  var desk = Desk.new(5)
  for number in [0, 1, 2, 3, 4].sorted_by(number => order[number]) {
    desk.hand_in(number, [u8(number)])
  }

  expect printed() == [0, 1, 2, 3, 4]
}

test "cores that work at the same time do each job once, and print in order" {
  simulate(() => {
    with Jobs = Desk.new(7) {
      cores.each(3, _ => {
        while Jobs.take_next() is some(number) { Jobs.hand_in(number, [u8(number)]) }
      })
    }
  })

  expect printed() == [0, 1, 2, 3, 4, 5, 6]
}
