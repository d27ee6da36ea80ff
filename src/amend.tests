import ./player { Total }
import ./samples { Few, ann, drink, gift_of, potion_gift }
import ./stacks { Count, Lot }

// Returns the due, given, mailed, taken back and shortfall.
fn Player.set_due(edit self, count: Count) -> [Total; 5] {
  expect amend(edit self, "a", potion_gift(count))
  entry = @receipts["a"].items["potion"]
  [entry.due(), entry.given, entry.mailed, entry.taken_back, entry.shortfall()]
}

// Returns how many potions a recall would take now.
fn Player.remaining(self) -> Int {
  after = recall.recalled(self, "a") else panic("a recall returns")
  @receipts["a"].had("potion") - after.receipts["a"].had("potion")
}

test "a player with no receipt gets an ordinary grant, or nothing if they aren't eligible" {
  var player = ann()
  expect not amend(edit player, "a", gift_of([]))
  expect amend(edit player, "a", gift_of([("potion", 30)]))
  expect player == grant.granted(ann(), "a", gift_of([("potion", 30)]))
}

test "an excess comes out of the letters first" {
  var player = ann()
  expect player.set_due(30) == [30, 30, 20, 0, 0]
  expect player.set_due(15) == [15, 30, 20, 15, 0]
  expect player.inventory[0].count == 20 and letters.total(player.mailbox, "potion") == 5
  expect player.set_due(4) == [4, 30, 20, 26, 0]
  expect player.inventory[0].count == 14 and player.mailbox.is_empty()
}

test "a shortfall is never collected, but counts as had if the due rises" {
  var player = ann()
  _ = player.set_due(10)
  drink(edit player, 8)
  if each(false, true) { player.spent = Map() }  // This game keeps no count.
  expect player.set_due(3) == [3, 10, 0, 2, 5]
  player.inventory[0].count += 9
  expect player.remaining() == 0
  expect player.set_due(0) == [0, 10, 0, 2, 8]
  expect player.set_due(7) == [7, 10, 0, 2, 1]
  expect player.set_due(12) == [12, 14, 3, 2, 0]
  expect player.remaining() == 4
}

test "use before a top-up doesn't count against it, and use after it does" {
  keeps_count = each(false, true)
  var player = ann()
  _ = player.set_due(5)
  drink(edit player, 12)
  if not keeps_count { player.spent = Map() }
  expect player.set_due(11) == [11, 11, 0, 0, 0] and player.remaining() == 6
  drink(edit player, 2)
  if not keeps_count { player.spent = Map() }
  expect player.remaining() == 4
}

test "an item whose due is as before keeps its count and its stacks" {
  var player = ann()
  _ = player.set_due(5)
  drink(edit player, 2)
  before = copy player
  expect not amend(edit player, "a", gift_of([("potion", 5)], stack_limit: 2))
  expect amend(edit player, "a", gift_of([("gem", 1), ("potion", 5)], stack_limit: 2))
  expect player.inventory == before.inventory
  expect player.receipts["a"].items["potion"] == before.receipts["a"].items["potion"]
}

test "top-ups use freed slots, in the corrected order and by the corrected limits" {
  var player = Player { slots: 1, inventory: [] }
  expect amend(edit player, "a", gift_of([("gem", 20), ("potion", 1)]))
  expect amend(edit player, "a", gift_of([("elixir", 7), ("potion", 3)], stack_limit: 5))
  expect player.inventory == [Lot { item: "elixir", count: 5 }]
  expect player.mailbox == [
    :parcel(Lot { item: "potion", count: 1, campaign: "a" }),
    :parcel(Lot { item: "elixir", count: 2, campaign: "a" }),
    :parcel(Lot { item: "potion", count: 2, campaign: "a" }),
  ]
  expect player.receipts["a"].items.keys() == ["gem", "potion", "elixir"]
}

test "a recalled gift isn't amended" {
  var player = ann()
  _ = player.set_due(5)
  expect recall.recall(edit player, "a")
  expect not amend(edit player, "a", gift_of([("potion", 9)]))
}

test "totals can pass the limit on a count, and never overflow" {
  most = 10_000_000_000
  var found = Player { slots: 0, inventory: [] }
  for due in [most, 0, most, 0] { _ = found.set_due(due) }
  expect found.set_due(most) == [most, 3 * most, 3 * most, 2 * most, 0]
  expect player.parse(found.file_text()) == found and found.remaining() == most

  edit entry = found.receipts["a"].items["potion"]
  entry = Entry { ..entry, given: Int.max_value(), taken_back: Int.max_value() }
  expect not amend(edit found, "a", gift_of([("potion", 1)]))
}

type Item = potion | gem | elixir
type Figures = Map<Item, (Few, Few)>

fn gift_by(figures: Figures) -> Gift {
  Map.of(
    figures.entry_list(),
    row => ("{row.key.name}", Portion { count: row.value.0, stack_limit: row.value.1 }),
  )
}

fn Player.holdings(self) -> List<Int> {
  Item.all.map(item => {
    stacks.total_ordinary(@inventory, item.name) + letters.total(@mailbox, item.name)
  })
}

test "with no play, any amends come to one grant of the last, beside another campaign's" (
  carried: List<(Item, Few)>,
  slots: Few,
  first: Figures,
  other: Figures,
  later: List<Figures>,
) {
  inventory = carried.map(((item, count)) => Lot { item: item.name, count })
  var amended = Player { slots, inventory }, once = Player { slots, inventory }
  expect grant.grant(edit amended, "a", gift_by(first))
  expect grant.grant(edit amended, "b", gift_by(other))
  for figures in later {
    _ = amend(edit amended, "a", gift_by(figures))
    amended = player.parse(amended.file_text())
    expect not amend(edit amended, "a", gift_by(figures))
  }

  expect grant.grant(edit once, "a", gift_by(later.last() else first))
  expect grant.grant(edit once, "b", gift_by(other))
  expect amended.holdings() == once.holdings()

  expect recall.recall(edit amended, "b") and recall.recall(edit amended, "a")
  expect amended.holdings() == Player { slots, inventory }.holdings()
}
