// Corrects a gift, so that the player has had what the latest figures give.
import ./campaign { Gift, Portion }
import ./grant
import ./letters
import ./player { Amended, Entry, Player, Receipt }
import ./recall
import ./stacks

// Any top-up can be added to this without overflow.
const max_given = 9_000_000_000_000_000_000

// `gift` is empty for a player who isn't eligible. Returns false if nothing changes.
pub fn amend(edit player: Player, id: Str, gift: Gift) -> Bool {
  receipt =
    player.receipts.get(id) else return not gift.is_empty() and grant.grant(edit player, id, gift)

  if not can_amend(receipt) or grant.is_receipt_for(receipt, gift) { return false }

  // This comes first, so that a top-up can use the slots that it frees.
  take_back_excess(edit player, id, gift)
  top_up(edit player, id, gift)
  true
}

fn can_amend(receipt: Receipt) -> Bool {
  not receipt.recalled and receipt.items.all((_, entry) => entry.given <= max_given)
}

// It also starts the count afresh for each item whose due changes, even if that's upward.
fn take_back_excess(edit player: Player, id: Str, gift: Gift) {
  var inventory = player.inventory, mailbox = player.mailbox, items = copy player.receipts[id].items
  for item, entry in player.receipts[id].items {
    due = gift.get(item)?.count else 0
    if due == entry.due() { continue }

    found = recall.remains(player, id, item, entry)
    excess = max(entry.had() - due, 0)
    from_mailbox = letters.drain(edit mailbox, item, id, min(excess, found.in_mailbox))
    from_inventory =
      stacks.drain(edit inventory, item, min(excess - from_mailbox, found.in_inventory))
    items[item] = Entry {
      ..entry,
      own_before: player.own(item),
      spent_before: player.spent_of(item),
      taken_back: entry.taken_back + from_mailbox + from_inventory,
      amended: Amended {
        gone: entry.had() - found.in_mailbox - found.in_inventory,
        shortfall: excess - from_mailbox - from_inventory,
        unopened: found.in_mailbox - from_mailbox,
      },
    }
  }

  player.inventory = inventory
  player.mailbox = mailbox
  player.receipts[id] = Receipt { items }
}

fn top_up(edit player: Player, id: Str, gift: Gift) {
  before = player.receipts[id]
  delivered = grant.deliver_all(edit player, id, still_owed(before, gift))
  var items = before.items
  for item, added in delivered {
    items[item] = if before.items.get(item) is some(entry) {
      with_top_up(entry, added)
    } else {
      added
    }
  }

  player.receipts[id] = Receipt { items }
}

fn still_owed(receipt: Receipt, gift: Gift) -> Gift {
  var owed = Map<Text, Portion>()
  for item, portion in gift {
    had = receipt.had(item)
    if had < portion.count {
      owed[item] = Portion { ..portion, count: portion.count - had }
    }
  }

  owed
}

fn with_top_up(entry: Entry, added: Entry) -> Entry {
  Entry {
    ..entry,
    given: entry.given + added.given,
    mailed: entry.mailed + added.mailed,
    amended: entry.amended.map(was => Amended { ..was, unopened: was.unopened + added.mailed }),
  }
}
