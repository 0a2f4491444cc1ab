fn numbered(numbers: [Int]) -> List<Candidate> {
  numbers.map(number => Candidate { number, name: "Candidate {number}", region: none, groups: [] })
}

// The 24 ways that the random numbers can fall are equally likely, and each gives another order.
test "every order of the lots is equally likely" {
  var orders = Set<List<Int>>()
  for way in 0..24 {
    for answer in [way % 4, way / 4 % 3, way / 12, 0] { Random.below.answer_next(answer) }
    lots = draw_lots(numbered([1, 2, 5, 9]))
    expect lots.sorted() == [1, 2, 5, 9]
    orders.add(lots)
  }

  expect orders.size == 24
  expect Random.below.calls.map(call => call.args.n) == List.filled_by(24 * 4, i => 4 - i % 4)
}
