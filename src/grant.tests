import ./player { Amended }

const gift: Gift = Map.of_pairs([
  ("potion", Portion { count: 30, stack_limit: 20 }),
  ("gem", Portion { count: 7, stack_limit: 5 }),
])

fn ann() -> Player {
  Player { slots: 2, inventory: [Lot { item: "potion", count: 15 }] }
}

test "a gift fills the stacks and the free slots, and the rest is mailed" {
  var player = ann()
  expect grant(edit player, "jan-7", gift)
  expect player.inventory == [Lot { item: "potion", count: 20 }, Lot { item: "potion", count: 20 }]
  expect player.mailbox == [
    :parcel(Lot { item: "potion", count: 5, campaign: "jan-7" }),
    :parcel(Lot { item: "gem", count: 7, campaign: "jan-7" }),
  ]
  expect player.receipts["jan-7"].items["potion"]
    == Entry { given: 30, mailed: 5, own_before: 15, spent_before: 0 }
}

test "a gift that fits sends no letter" {
  var player = Player { ..ann(), slots: 9 }
  expect grant(edit player, "jan-7", gift)
  expect player.mailbox.is_empty()
}

test "each campaign gives once, even after the file is saved and read again" {
  var first = ann()
  expect grant(edit first, "jan-7", gift)
  var again = player.parse(first.file_text())
  expect not grant(edit again, "jan-7", gift)
  expect again == first
  expect grant(edit again, "jan-8", gift)
}

test "a receipt shows whether it's for the same gift" {
  var player = ann()
  _ = grant(edit player, "jan-7", gift)
  receipt = player.receipts["jan-7"]
  expect is_receipt_for(receipt, gift)

  var other = copy gift
  other["gem"].count = 8
  expect not is_receipt_for(receipt, other)
  _ = other.swap_remove("gem")
  expect not is_receipt_for(receipt, other)
}

test "an amended receipt is for its latest dues, and not for all that was given" {
  var player = ann()
  _ = grant(edit player, "jan-7", gift)
  edit receipt = player.receipts["jan-7"]
  receipt.items["gem"].taken_back = 5
  receipt.items["gem"].amended = Amended { gone: 2, shortfall: 2, unopened: 0 }
  expect not is_receipt_for(receipt, gift)
  expect is_receipt_for(receipt, Map.of_pairs([("potion", gift["potion"])]))
}
