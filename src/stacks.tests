fn lots(contents: [(Str, Count)]) -> List<Lot> {
  contents.map(((item, count)) => Lot { item, count })
}

test "existing stacks are filled before a free slot is used" {
  var stacks = lots([("potion", 18), ("sword", 1), ("potion", 5)])
  expect fill(edit stacks, 5, "potion", 20, 20) == 0
  expect stacks == lots([("potion", 20), ("sword", 1), ("potion", 20), ("potion", 3)])
}

test "what a full inventory can't hold is returned" {
  var stacks = lots([("potion", 18)])
  expect fill(edit stacks, 2, "potion", 50, 20) == 28
  expect stacks == lots([("potion", 20), ("potion", 20)])
}

test "a stack or an inventory that's already over its limit is left as it is" {
  var stacks = lots([("potion", 25), ("sword", 1)])
  expect fill(edit stacks, 1, "potion", 5, 20) == 5
  expect stacks == lots([("potion", 25), ("sword", 1)])
}

test "items are taken from the last stacks, and an emptied one frees its slot" {
  var stacks = lots([("potion", 20), ("potion", 20), ("sword", 1), ("potion", 3)])
  expect drain(edit stacks, "potion", 10) == 10
  expect stacks == lots([("potion", 20), ("potion", 13), ("sword", 1)])
  expect drain(edit stacks, "potion", 99) == 33
  expect stacks == lots([("sword", 1)])
}
