// Adds a gift and its receipt to a player.
import ./campaign { Gift, Portion }
import ./letters { Letter, count_from, count_mailed, messages, other_letters }
import ./player { Entry, Player, Receipt, held, own_count, spent_count }
import ./stacks { Lot, are_full, only_topped_up, special_stacks }

// Returns false if the player has had this campaign's gift, even if it was recalled.
pub fn grant(edit player: Player, id: Str, gift: Gift) -> Bool {
  // The receipt alone decides, and there's always one afterward.
  claim result == not (old player).receipts.has(id)
  claim player.receipts.has(id)
  claim if not result { identical(player, old player) }

  // The player gains exactly the gift, however little room they have, and the receipt says so.
  claim if result {
    every item: Text {
      held(player, item) == held(old player, item) + count_in(gift, item)
    }
  }

  claim if result {
    every item: Text {
      player.receipts[id].items.get(item)?.given == gift.get(item)?.count
    }
  }

  // The receipt has the facts that a recall relies on.
  claim if result { not player.receipts[id].recalled }
  claim if result {
    every item, entry in player.receipts[id].items {
      is_accurate(entry, old player, player, id, item)
    }
  }

  // No special stack is changed, removed or added.
  claim identical(special_stacks(player.inventory), special_stacks(old player.inventory))

  claim touched_stacks_fit(old player.inventory, player.inventory, gift)
  claim player.inventory.size <= max(player.slots, (old player).inventory.size)

  // The player keeps each stack and each letter, with all of its fields.
  claim only_topped_up(old player.inventory, player.inventory)
  claim only_adds_letters(old player.mailbox, player.mailbox, id)
  claim identical(messages(player.mailbox), messages(old player.mailbox))

  // An item takes a free slot only if its old stacks are full, and is mailed only for lack of room.
  claim fills_old_stacks_first(old player.inventory, player.inventory, gift)
  claim every item: Text {
    count_mailed(player.mailbox, item) == count_mailed(old player.mailbox, item)
      or has_no_room(player, item, gift)
  }

  claim every other: Text {
    other == id or identical(player.receipts.get(other), (old player).receipts.get(other))
  }

  claim identical(player, Player {
    ..old player,
    inventory: player.inventory,
    mailbox: player.mailbox,
    receipts: player.receipts,
  })

  if player.receipts.has(id) { return false }

  items = deliver_all(edit player, id, gift)
  player.receipts[id] = Receipt { items }
  true
}

// Gives the items, and returns their entries. It leaves the receipts to its caller.
pub fn deliver_all(edit player: Player, id: Str, gift: Gift) -> Map<Text, Entry> {
  claim every item: Text {
    held(player, item) == held(old player, item) + count_in(gift, item)
  }

  claim every item: Text { result.get(item)?.given == gift.get(item)?.count }
  claim every item: Text {
    if result.get(item) is some(entry) {
      is_accurate(entry, old player, player, id, item)
    } else {
      count_from(player.mailbox, item, id) == count_from(old player.mailbox, item, id)
        and count_mailed(player.mailbox, item) == count_mailed(old player.mailbox, item)
    }
  }

  claim identical(special_stacks(player.inventory), special_stacks(old player.inventory))
  claim touched_stacks_fit(old player.inventory, player.inventory, gift)
  claim player.inventory.size <= max(player.slots, (old player).inventory.size)
  claim only_topped_up(old player.inventory, player.inventory)
  claim only_adds_letters(old player.mailbox, player.mailbox, id)
  claim identical(messages(player.mailbox), messages(old player.mailbox))
  claim identical(other_letters(player.mailbox, id), other_letters(old player.mailbox, id))
  claim fills_old_stacks_first(old player.inventory, player.inventory, gift)
  claim every item, entry in result { entry.mailed == 0 or has_no_room(player, item, gift) }
  claim identical(player, Player {
    ..old player,
    inventory: player.inventory,
    mailbox: player.mailbox,
  })

  var items = Map<Text, Entry>()
  for item, portion in gift {
    invariant every any_item: Text {
      held(player, any_item)
        == held(old player, any_item)
          + if _rest.has(any_item) { 0 } else { count_in(gift, any_item) }
    }

    invariant every any_item: Text {
      if items.get(any_item) is some(entry) {
        not _rest.has(any_item) and is_accurate(entry, old player, player, id, any_item)
      } else {
        count_from(player.mailbox, any_item, id) == count_from(old player.mailbox, any_item, id)
          and count_mailed(player.mailbox, any_item) == count_mailed(old player.mailbox, any_item)
      }
    }

    // Each item that's done is in the receipt. Without this, the proof takes a long search.
    invariant every any_item: Text {
      items.get(any_item)?.given
        == if _rest.has(any_item) { none } else { gift.get(any_item)?.count }
    }

    invariant touched_stacks_fit(old player.inventory, player.inventory, gift)
    invariant only_topped_up(old player.inventory, player.inventory)
    invariant fills_old_stacks_first(old player.inventory, player.inventory, gift)
    invariant every done, entry in items { entry.mailed == 0 or has_no_room(player, done, gift) }

    items[item] = deliver(edit player, id, item, portion)
  }

  items
}

// `grant` as a value, for claims. To a proof, it's none only if the call doesn't return.
pub fn granted(before: Player, id: Str, gift: Gift) -> Player? {
  var after = copy before
  _ = grant(edit after, id, gift)
  after
}

pub spec fn count_in(gift: Gift, item: Str) -> Int { gift.get(item)?.count else 0 }

spec fn is_accurate(entry: Entry, before: Player, after: Player, id: Str, item: Str) -> Bool {
  entry.own_before == own_count(before, item)
    and entry.spent_before == spent_count(before, item)
    and entry.taken_back == 0
    and entry.amended is none
    and entry.mailed == count_mailed(after.mailbox, item) - count_mailed(before.mailbox, item)
    and entry.mailed == count_from(after.mailbox, item, id) - count_from(before.mailbox, item, id)
}

// Each stack is either untouched, or holds one of the gift's items and is within its limit.
pub spec fn touched_stacks_fit(before: [Lot], after: [Lot], gift: Gift) -> Bool {
  every at, stack in after {
    (at < before.size and stack == before[at])
      or (gift.get(stack.item) is some(portion) and stack.count <= portion.stack_limit)
  }
}

// The old letters are as they were. Each new one is the campaign's, and isn't empty.
spec fn only_adds_letters(before: [Letter], after: [Letter], id: Str) -> Bool {
  before.size <= after.size and every at, letter in after {
    if at < before.size {
      identical(letter, before[at])
    } else {
      letter is :parcel(lot) and lot.campaign == id and lot.count > 0
    }
  }
}

spec fn fills_old_stacks_first(before: [Lot], after: [Lot], gift: Gift) -> Bool {
  every at in before.size..after.size {
    gift.get(after[at].item) is some(portion)
      and are_full(after[..before.size], after[at].item, portion.stack_limit)
  }
}

pub spec fn has_no_room(player: Player, item: Str, gift: Gift) -> Bool {
  portion = gift.get(item) else return false
  player.inventory.size >= player.slots and are_full(player.inventory, item, portion.stack_limit)
}

fn deliver(edit player: Player, id: Str, item: Str, portion: Portion) -> Entry {
  own_before = player.own(item)
  mailed =
    stacks.fill(edit player.inventory, player.slots, item, portion.count, portion.stack_limit)
  if mailed > 0 {
    player.mailbox.push(:parcel(Lot { item, count: mailed, campaign: id }))
  }

  Entry { given: portion.count, mailed, own_before, spent_before: player.spent_of(item) }
}

// The receipt's latest dues are the gift's counts, and it's due nothing else.
pub spec fn lists_gift(receipt: Receipt, gift: Gift) -> Bool {
  every item: Text { receipt.due(item) == count_in(gift, item) }
}

pub fn is_receipt_for(receipt: Receipt, gift: Gift) -> Bool {
  claim result == lists_gift(receipt, gift)

  gift.all((item, portion) => receipt.due(item) == portion.count)
    and receipt.items.all((item, entry) => gift.has(item) or entry.due() == 0)
}
