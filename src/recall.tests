import ./campaign { Portion }
import ./grant
import ./stacks { Lot }

// Ann has ten potions of her own, and room for ten more.
fn ann() -> Player {
  Player { slots: 1, inventory: [Lot { item: "potion", count: 10 }] }
}

fn Player.give(edit self, id: Str, count: Count) {
  expect grant.grant(edit self, id, Map.of_pairs([("potion", Portion { count, stack_limit: 20 })]))
}

fn Player.drink(edit self, count: Count) {
  @inventory[0].count -= count
  @spent.get_or_insert("potion", 0) += count
}

fn Player.take_back(edit self, id: Str) -> Int {
  expect recall(edit self, id)
  @receipts[id].items["potion"].taken_back
}

test "an untouched gift is all taken back, once" {
  var player = ann()
  expect not recall(edit player, "a")
  player.give("a", 30)
  expect player.take_back("a") == 30
  expect not recall(edit player, "a")
  expect player.inventory == ann().inventory and player.mailbox.is_empty()
}

test "what was used isn't made up from the player's own items" {
  used = each(0..=15)
  var player = ann()
  player.give("a", 5)
  player.drink(used)
  if each(false, true) { player.spent = Map() }  // This game keeps no count.
  expect player.take_back("a") == max(5 - used, 0)
}

test "items that were earned after the gift was used are kept" {
  var player = ann()
  player.give("a", 5)
  player.drink(4)
  player.inventory[0].count += 9
  expect player.take_back("a") == 1
}

test "an unopened letter is taken back, whatever else was used" {
  var player = ann()
  player.give("a", 30)
  player.drink(20)
  expect player.take_back("a") == 20
}

test "a used gift isn't made up from a later one" {
  var player = ann()
  player.give("a", 5)
  player.inventory[0].count -= 5
  player.give("b", 5)
  expect player.take_back("a") == 0
  expect player.take_back("b") == 5
}

test "recalling one gift doesn't look like using up another" {
  (first, second) = each(("a", "b"), ("b", "a"))
  var player = ann()
  player.give("a", 7)
  player.give("b", 7)
  expect player.take_back(first) == 7 and player.take_back(second) == 7
}

test "after the game resets its count, only the letter is taken" {
  var player = ann()
  player.drink(1)
  player.give("a", 30)
  player.spent = Map()
  expect player.take_back("a") == 19
}
