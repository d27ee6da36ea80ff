// Corrects a gift, so that the player has had what the latest figures give.
import ./campaign { Gift, Portion }
import ./grant { count_in, lists_gift }
import ./letters { Letter, count_from, count_mailed, messages, other_letters }
import ./player { Amended, Entry, Player, Receipt, held, own_count, spent_count }
import ./recall
import ./stacks { Lot, count_ordinary, special_stacks }

// Any top-up can be added to this without overflow.
const max_given = 9_000_000_000_000_000_000

// `gift` is empty for a player who isn't eligible. Returns false if nothing changes.
pub fn amend(edit player: Player, id: Str, gift: Gift) -> Bool {
  claim result
    == if (old player).receipts.get(id) is some(receipt) {
      can_amend(receipt) and not lists_gift(receipt, gift)
    } else {
      not gift.is_empty()
    }

  claim if not result { identical(player, old player) }
  claim if result and not (old player).receipts.has(id) {
    identical(grant.granted(old player, id, gift), player)
  }

  // The receipt has the new dues, so the same amend again changes nothing.
  claim if result {
    player.receipts.get(id) is some(receipt) and not receipt.recalled and lists_gift(receipt, gift)
  }

  claim if result {
    every item: Text {
      had(player, id, item) == corrected(old player, id, item, count_in(gift, item))
    }
  }

  // What they hold changes by just as much as what they've had. So does what a recall would take,
  // whatever they've used before.
  claim every item: Text {
    held(player, item) - held(old player, item) == had(player, id, item) - had(old player, id, item)
  }

  claim every item: Text {
    recallable(player, id, item) - recallable(old player, id, item)
      == had(player, id, item) - had(old player, id, item)
  }

  // To another campaign's recall, none of that looks like play.
  claim every item: Text { own_count(player, item) == own_count(old player, item) }

  // A stack is taken from only after the campaign's letters, and a letter is only for overflow.
  claim every item: Text {
    count_ordinary(player.inventory, item) >= count_ordinary(old player.inventory, item)
      or count_mailed(player.mailbox, item)
        == count_mailed(old player.mailbox, item) - recall.still_mailed(old player, id, item)
  }

  claim mails_only_overflow(old player, player, gift)
  claim player.inventory.size <= max(player.slots, (old player).inventory.size)
  claim raises_none_over_limit(old player.inventory, player.inventory, gift)
  claim leaves_the_rest(old player, player, id)

  receipt =
    player.receipts.get(id) else return not gift.is_empty() and grant.grant(edit player, id, gift)

  if not can_amend(receipt) or grant.is_receipt_for(receipt, gift) { return false }

  // This comes first, so that a top-up can use the slots that it frees.
  take_back_excess(edit player, id, gift)
  proof stacks.each_is_covered(old player.inventory, player.inventory)
  top_up(edit player, id, gift)
  true
}

// `amend` as a value, for claims. To a proof, it's none only if the call doesn't return.
pub fn amended(before: Player, id: Str, gift: Gift) -> Player? {
  var after = copy before
  _ = amend(edit after, id, gift)
  after
}

// With no play in between, a grant and any amends leave as many of each item as one grant of the
// last figures. This is only here to be proved.
pub fn amends_equal_one_grant(
  before: Player,
  id: Str,
  gifts: [Gift],
  item: Str,
) -> ProofOnly<Bool> {
  require not before.receipts.has(id) and not gifts.is_empty()

  claim result

  var after = copy before
  for at, gift in gifts {
    invariant held(after, item) == held(before, item) + had(after, id, item)
    invariant recallable(after, id, item) == had(after, id, item)
    invariant (entry_of(after, id, item)?.shortfall() else 0) == 0
    invariant at == 0 or had(after, id, item) == count_in(gifts[at - 1], item)
    invariant after.receipts.get(id)?.recalled != true

    // An amend that's refused for its totals is reported as a failure.
    if after.receipts.get(id) is some(receipt) and is_near_overflow(receipt) {
      return proof_only(true)
    }

    _ = amend(edit after, id, gift)  // With no receipt yet, this is a grant.
  }

  var once = copy before
  _ = grant.grant(edit once, id, gifts[gifts.size - 1])
  proof_only(held(after, item) == held(once, item))
}

spec fn entry_of(player: Player, id: Str, item: Str) -> Entry? {
  receipt = try player.receipts.get(id)
  receipt.items.get(item)
}

spec fn had(player: Player, id: Str, item: Str) -> Int {
  entry = entry_of(player, id, item) else return 0
  entry.given - entry.taken_back
}

spec fn recallable(player: Player, id: Str, item: Str) -> Int {
  entry = entry_of(player, id, item) else return 0
  recall.remaining(player, id, item, entry)
}

// What the player should have had after an amend: the due, and whatever can't be taken back.
spec fn corrected(player: Player, id: Str, item: Str, due: Int) -> Int {
  if entry_of(player, id, item)?.due() == due { return had(player, id, item) }
  max(due, had(player, id, item) - recallable(player, id, item))
}

spec fn mails_only_overflow(before: Player, after: Player, gift: Gift) -> Bool {
  every item: Text {
    count_mailed(after.mailbox, item) <= count_mailed(before.mailbox, item)
      or grant.has_no_room(after, item, gift)
  }
}

// Each stack is within its corrected limit, or else has no more than an old one that's like it.
spec fn raises_none_over_limit(before: [Lot], after: [Lot], gift: Gift) -> Bool {
  every stack in after {
    (gift.get(stack.item) is some(portion) and stack.count <= portion.stack_limit)
      or any earlier in before { stacks.covers(earlier, stack) }
  }
}

// Special stacks, messages, others' letters and receipts, and the game's fields are as they were.
spec fn leaves_the_rest(before: Player, after: Player, id: Str) -> Bool {
  identical(special_stacks(after.inventory), special_stacks(before.inventory))
    and identical(messages(after.mailbox), messages(before.mailbox))
    and identical(other_letters(after.mailbox, id), other_letters(before.mailbox, id))
    and identical((after.slots, after.spent, after.rest), (before.slots, before.spent, before.rest))
    and every other: Text {
      other == id or identical(after.receipts.get(other), before.receipts.get(other))
    }
}

fn can_amend(receipt: Receipt) -> Bool { not receipt.recalled and not is_near_overflow(receipt) }

fn is_near_overflow(receipt: Receipt) -> Bool {
  receipt.items.any((_, entry) => entry.given > max_given)
}

// It also starts the count afresh for each item whose due changes, even if that's upward.
fn take_back_excess(edit player: Player, id: Str, gift: Gift) {
  proved require player.receipts.has(id)

  claim player.receipts.get(id) is some(receipt) and not receipt.recalled
  claim every item: Text {
    is_trimmed(
      old player,
      id,
      item,
      count_in(gift, item),
      player.inventory,
      player.mailbox,
      entry_of(player, id, item),
    )
  }

  claim every item: Text { own_count(player, item) == own_count(old player, item) }
  claim stacks.only_reduced(old player.inventory, player.inventory)
  claim leaves_the_rest(old player, player, id)

  before = player.receipts[id]
  var inventory = player.inventory, mailbox = player.mailbox, items = copy before.items
  for item, entry in before.items {
    invariant every any_item: Text {
      if _rest.has(any_item) {
        is_untouched(player, id, any_item, inventory, mailbox, items.get(any_item))
      } else {
        is_trimmed(
          player,
          id,
          any_item,
          count_in(gift, any_item),
          inventory,
          mailbox,
          items.get(any_item),
        )
      }
    }

    due = gift.get(item)?.count else 0
    if due == entry.due() { continue }

    found = recall.remains(player, id, item, entry)
    excess = max(entry.had() - due, 0)
    from_mailbox = letters.drain(edit mailbox, item, id, min(excess, found.in_mailbox))
    from_inventory =
      stacks.drain(edit inventory, item, min(excess - from_mailbox, found.in_inventory))
    items[item] = Entry {
      ..entry,
      own_before: player.own(item),
      spent_before: player.spent_of(item),
      taken_back: entry.taken_back + from_mailbox + from_inventory,
      amended: Amended {
        gone: entry.had() - found.in_mailbox - found.in_inventory,
        shortfall: excess - from_mailbox - from_inventory,
        unopened: found.in_mailbox - from_mailbox,
      },
    }
  }

  player.inventory = inventory
  player.mailbox = mailbox
  player.receipts[id] = Receipt { items }
}

spec fn is_untouched(
  before: Player,
  id: Str,
  item: Str,
  inventory: [Lot],
  mailbox: [Letter],
  after: Entry?,
) -> Bool {
  after == entry_of(before, id, item)
    and count_ordinary(inventory, item) == count_ordinary(before.inventory, item)
    and count_mailed(mailbox, item) == count_mailed(before.mailbox, item)
    and count_from(mailbox, item, id) == count_from(before.mailbox, item, id)
}

// If the item's due has changed, its excess is taken, letters first, and its count starts afresh.
spec fn is_trimmed(
  before: Player,
  id: Str,
  item: Str,
  due: Int,
  inventory: [Lot],
  mailbox: [Letter],
  after: Entry?,
) -> Bool {
  entry =
    entry_of(before, id, item) else return is_untouched(before, id, item, inventory, mailbox, after)
  if entry.due() == due {
    return is_untouched(before, id, item, inventory, mailbox, after)
  }

  remaining = recall.remaining(before, id, item, entry)
  unopened = min(entry.counted_in_letters(), count_from(before.mailbox, item, id))
  taken = min(max(entry.had() - due, 0), remaining)
  from_mailbox = min(taken, unopened)
  after is some(trimmed)
    and (trimmed.given, trimmed.mailed) == (entry.given, entry.mailed)
    and trimmed.taken_back == entry.taken_back + taken
    and trimmed.due() == min(due, entry.had())
    and trimmed.counted() == remaining - taken
    and trimmed.amended?.unopened == unopened - from_mailbox
    and trimmed.own_before == own_count(before, item)
    and trimmed.spent_before == spent_count(before, item)
    and count_ordinary(inventory, item)
      == count_ordinary(before.inventory, item) - (taken - from_mailbox)
    and count_mailed(mailbox, item) == count_mailed(before.mailbox, item) - from_mailbox
    and count_from(mailbox, item, id) == count_from(before.mailbox, item, id) - from_mailbox
}

fn top_up(edit player: Player, id: Str, gift: Gift) {
  proved require player.receipts.has(id)

  claim player.receipts.get(id) is some(receipt) and not receipt.recalled
  claim every item: Text {
    is_topped_up(old player, player, id, item, count_in(gift, item))
  }

  claim every item: Text { own_count(player, item) == own_count(old player, item) }
  claim mails_only_overflow(old player, player, gift)
  claim grant.touched_stacks_fit(old player.inventory, player.inventory, gift)
  claim player.inventory.size <= max(player.slots, (old player).inventory.size)
  claim leaves_the_rest(old player, player, id)

  before = player.receipts[id]
  delivered = grant.deliver_all(edit player, id, still_owed(before, gift))
  var items = before.items
  for item, added in delivered {
    invariant every any_item: Text {
      if delivered.get(any_item) is some(done) and not _rest.has(any_item) {
        items.get(any_item) is some(sum) and is_sum(sum, before.items.get(any_item), done)
      } else {
        items.get(any_item) == before.items.get(any_item)
      }
    }

    items[item] = if before.items.get(item) is some(entry) {
      with_top_up(entry, added)
    } else {
      added
    }
  }

  player.receipts[id] = Receipt { items }
}

spec fn is_topped_up(before: Player, after: Player, id: Str, item: Str, due: Int) -> Bool {
  added = due - had(before, id, item)
  if added <= 0 {
    return is_untouched(before, id, item, after.inventory, after.mailbox, entry_of(after, id, item))
  }

  mailed = count_mailed(after.mailbox, item) - count_mailed(before.mailbox, item)
  held(after, item) == held(before, item) + added
    and 0 <= mailed <= added
    and mailed == count_from(after.mailbox, item, id) - count_from(before.mailbox, item, id)
    and entry_of(after, id, item) is some(entry)
    and if entry_of(before, id, item) is some(earlier) {
      is_raised(earlier, entry, added, mailed)
    } else {
      (entry.given, entry.mailed, entry.taken_back) == (added, mailed, 0)
        and entry.amended is none
        and entry.own_before == own_count(before, item)
        and entry.spent_before == spent_count(before, item)
    }
}

spec fn is_sum(sum: Entry, before: Entry?, added: Entry) -> Bool {
  if before is some(entry) {
    is_raised(entry, sum, added.given, added.mailed)
  } else {
    sum == added
  }
}

spec fn is_raised(before: Entry, after: Entry, added: Int, mailed: Int) -> Bool {
  after.given == before.given + added
    and after.mailed == before.mailed + mailed
    and after.taken_back == before.taken_back
    and (after.own_before, after.spent_before) == (before.own_before, before.spent_before)
    and if before.amended is some(was) {
      after.amended is some(now)
        and (now.gone, now.shortfall) == (was.gone, was.shortfall)
        and now.unopened == was.unopened + mailed
    } else {
      after.amended is none
    }
}

fn still_owed(receipt: Receipt, gift: Gift) -> Gift {
  claim every item: Text {
    if gift.get(item) is some(portion) and receipt.had(item) < portion.count {
      result.get(item) == Portion { ..portion, count: portion.count - receipt.had(item) }
    } else {
      not result.has(item)
    }
  }

  var owed = Map<Text, Portion>()
  for item, portion in gift {
    lacking = portion.count - receipt.had(item)
    if lacking > 0 { owed[item] = Portion { ..portion, count: lacking } }
  }

  owed
}

fn with_top_up(entry: Entry, added: Entry) -> Entry {
  Entry {
    ..entry,
    given: entry.given + added.given,
    mailed: entry.mailed + added.mailed,
    amended: entry.amended.map(was => Amended { ..was, unopened: was.unopened + added.mailed }),
  }
}
