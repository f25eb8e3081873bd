fn order(index: Int, arrives: Int, quantity: Quantity) -> Supply {
  Supply { source: :order(index), arrives, quantity }
}

fn draw(index: Int, quantity: Quantity) -> Draw { Draw { source: :order(index), quantity } }

test "the oldest supply goes first, and equally old ones go as they were given" {
  var shelf = Shelf(none, [order(0, 0, 2), order(1, -3, 2), order(2, 0, 2), order(3, -3, 0)])
  expect shelf.serve(0, 5) == [draw(1, 2), draw(0, 2), draw(2, 1)]
}

test "a period only gets what has arrived and hasn't expired" {
  var shelf = Shelf(2, [order(0, -1, 5), order(1, 1, 3), order(2, 2, 9)])
  expect shelf.serve(0, 1) == [draw(0, 1)]
  expect shelf.serve(1, 7) == [draw(1, 3)]
  expect shelf.expired == 4
  expect shelf.supplies.map(supply => Int(supply.quantity)) == [4, 0, 9]
}
