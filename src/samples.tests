// What the tests of one player's amends and recalls share.
import ./campaign { Gift, Portion }
import ./grant
import ./player { Player }
import ./recall
import ./stacks { Count, Lot, PositiveCount }

pub type Few = Int where 1 <= it <= 30
pub type Amount = Int where 0 <= it <= 30

// Ann has ten potions of her own, and room for ten more.
pub fn ann() -> Player {
  Player { slots: 1, inventory: [Lot { item: "potion", count: 10 }] }
}

pub fn gift_of(counts: [(Text, Count)], stack_limit: PositiveCount = 20) -> Gift {
  Map.of(counts, ((item, count)) => (item, Portion { count, stack_limit }))
}

// With a count of 0, it's the empty gift of a player who isn't eligible.
pub fn potion_gift(count: Count, stack_limit: PositiveCount = 20) -> Gift {
  gift_of(if count == 0 { [] } else { [("potion", count)] }, stack_limit)
}

pub fn give(edit player: Player, id: Str, count: Count) {
  expect grant.grant(edit player, id, potion_gift(count))
}

// Returns how many potions the recall took.
pub fn take_back(edit player: Player, id: Str) -> Int {
  earlier = player.receipts[id].items["potion"].taken_back
  expect recall.recall(edit player, id)
  player.receipts[id].items["potion"].taken_back - earlier
}

pub fn add_spent(edit player: Player, count: Count) {
  player.spent.get_or_insert("potion", 0) += count
}

pub fn drink(edit player: Player, count: Count) {
  player.inventory[0].count -= count
  add_spent(edit player, count)
}
