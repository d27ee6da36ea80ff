// Takes back what remains of a gift.
import ./campaign { Gift }
import ./grant
import ./letters { count_from, count_mailed, messages, other_letters }
import ./player { Entry, Player, Receipt, held, own_count, spent_count }
import ./stacks { Count, count_ordinary, has_same_lots, special_stacks }

// How much of a gift's item must still be there. The campaign's letters are plainly the gift. In a
// stack, nothing tells its items from the player's own, so all that has gone or become special
// since the count started is counted against the gift.
pub spec fn remaining(player: Player, id: Str, item: Str, entry: Entry) -> Int {
  unopened = min(entry.counted_in_letters(), count_from(player.mailbox, item, id))
  spent_since = spent_count(player, item) - entry.spent_before
  if spent_since < 0 { return unopened }
  gone = max(spent_since, entry.own_before - own_count(player, item))
  min(max(entry.counted() - gone, unopened), unopened + count_ordinary(player.inventory, item))
}

pub data Remains { in_mailbox: Count, in_inventory: Count }

pub fn remains(player: Player, id: Str, item: Str, entry: Entry) -> Remains {
  claim result.in_mailbox + result.in_inventory == remaining(player, id, item, entry)
  claim result.in_mailbox == min(entry.counted_in_letters(), count_from(player.mailbox, item, id))
  claim result.in_inventory <= count_ordinary(player.inventory, item)

  // A player never makes up for used gift items with their own: not by the game's count, and not
  // by what they hold.
  spec shortfall = entry.counted() - result.in_mailbox - result.in_inventory
  claim shortfall >= 0
  claim result.in_inventory == 0 or shortfall >= spent_count(player, item) - entry.spent_before
  claim result.in_inventory == 0 or own_count(player, item) + shortfall >= entry.own_before

  in_mailbox = min(entry.counted_in_letters(), letters.total_from(player.mailbox, item, id))
  spent_since = player.spent_of(item) - entry.spent_before

  // The game has reset its count, so any amount may have been used.
  if spent_since < 0 { return Remains { in_mailbox, in_inventory: 0 } }

  gone = max(spent_since, entry.own_before - player.own(item))
  unpacked = entry.counted() - in_mailbox
  Remains {
    in_mailbox,
    in_inventory: min(max(unpacked - gone, 0), stacks.total_ordinary(player.inventory, item)),
  }
}

// Returns false if the player never had the gift, or if it has been recalled already.
pub fn recall(edit player: Player, id: Str) -> Bool {
  claim result == ((old player).receipts.get(id) is some(receipt) and not receipt.recalled)
  claim if not result { identical(player, old player) }

  // The receipt stays, so neither the gift nor its recall can happen again.
  claim if result {
    player.receipts.get(id) is some(receipt) and receipt.recalled
  }

  // The player loses exactly what remained, and the receipt says how much that was.
  claim if result {
    every item: Text {
      held(player, item)
        == held(old player, item)
          - taken_since((old player).receipts[id].items, player.receipts[id].items, item)
    }
  }

  claim if result {
    every item: Text {
      is_settled(old player, id, (old player).receipts[id].items, player.receipts[id].items, item)
    }
  }

  // The mailbox loses just the campaign's unopened letters.
  claim if result {
    every item: Text {
      count_mailed(player.mailbox, item)
        == count_mailed(old player.mailbox, item) - still_mailed(old player, id, item)
    }
  }

  // No special stack is changed, removed or added.
  claim identical(special_stacks(player.inventory), special_stacks(old player.inventory))

  // No stack or letter grows or has its fields changed, and no more slots are used.
  claim stacks.only_reduced(old player.inventory, player.inventory)
  claim letters.only_reduced(old player.mailbox, player.mailbox)

  // The stacks of an item that wasn't in the gift are left exactly as they were.
  claim if result {
    every item: Text {
      (old player).receipts[id].items.has(item)
        or has_same_lots(old player.inventory, player.inventory, item)
    }
  }

  // A message, or a letter that the campaign didn't send, is left exactly as it was.
  claim identical(messages(player.mailbox), messages(old player.mailbox))
  claim identical(other_letters(player.mailbox, id), other_letters(old player.mailbox, id))

  // Other campaigns keep their receipts.
  claim every other: Text {
    other == id or identical(player.receipts.get(other), (old player).receipts.get(other))
  }

  claim identical(player, Player {
    ..old player,
    inventory: player.inventory,
    mailbox: player.mailbox,
    receipts: player.receipts,
  })

  receipt = player.receipts.get(id) else return false
  if receipt.recalled { return false }

  var inventory = player.inventory, mailbox = player.mailbox, items = Map<Text, Entry>()
  for item, entry in receipt.items {
    invariant every any_item: Text {
      count_ordinary(inventory, any_item) + count_mailed(mailbox, any_item)
        == held(player, any_item) - taken_since(receipt.items, items, any_item)
    }

    invariant every any_item: Text {
      if _rest.has(any_item) {
        not items.has(any_item)
          and count_ordinary(inventory, any_item) == count_ordinary(player.inventory, any_item)
          and count_from(mailbox, any_item, id) == count_from(player.mailbox, any_item, id)
      } else {
        is_settled(player, id, receipt.items, items, any_item)
      }
    }

    invariant every any_item: Text {
      count_mailed(mailbox, any_item)
        == count_mailed(player.mailbox, any_item)
          - if _rest.has(any_item) { 0 } else { still_mailed(player, id, any_item) }
    }

    found = remains(player, id, item, entry)
    from_mailbox = letters.drain(edit mailbox, item, id, found.in_mailbox)
    from_inventory = stacks.drain(edit inventory, item, found.in_inventory)
    items[item] = Entry { ..entry, taken_back: entry.taken_back + from_mailbox + from_inventory }
  }

  player.inventory = inventory
  player.mailbox = mailbox
  player.receipts[id] = Receipt { items, recalled: true }
  true
}

// `recall` as a value, for claims. To a proof, it's none only if the call doesn't return.
pub fn recalled(before: Player, id: Str) -> Player? {
  var after = copy before
  _ = recall(edit after, id)
  after
}

// With no play in between, a recall leaves as many ordinary items of each kind as there were before
// the grant, both in the inventory and in the mailbox. This is only here to be proved.
pub fn recall_undoes_grant(before: Player, id: Str, gift: Gift, item: Str) -> ProofOnly<Bool> {
  require not before.receipts.has(id)

  claim result

  var after = copy before
  _ = grant.grant(edit after, id, gift)
  prove own_count(after, item) == own_count(before, item)
  _ = recall(edit after, id)
  proof_only(
    count_ordinary(after.inventory, item) == count_ordinary(before.inventory, item)
      and count_mailed(after.mailbox, item) == count_mailed(before.mailbox, item),
  )
}

spec fn taken_since(before: Map<Text, Entry>, after: Map<Text, Entry>, item: Str) -> Int {
  entry = after.get(item) else return 0
  entry.taken_back - (before.get(item)?.taken_back else 0)
}

pub spec fn still_mailed(player: Player, id: Str, item: Str) -> Int {
  receipt = player.receipts.get(id) else return 0
  entry = receipt.items.get(item) else return 0
  min(entry.counted_in_letters(), count_from(player.mailbox, item, id))
}

spec fn is_settled(
  player: Player,
  id: Str,
  before: Map<Text, Entry>,
  after: Map<Text, Entry>,
  item: Str,
) -> Bool {
  entry = before.get(item) else return not after.has(item)
  after.get(item) is some(settled)
    and settled.given == entry.given
    and settled.taken_back == entry.taken_back + remaining(player, id, item, entry)
}
