// Counts items, puts them into an inventory's stacks, and takes them out again.
import json { Json }

// With this limit, all the counts in the largest file that json reads add up to less than 10^18.
const max_count = 10_000_000_000

pub type Count = Int where 0 <= it <= max_count
pub type PositiveCount = Int where 1 <= it <= max_count

// Some of one item: a stack in an inventory, or a letter in a mailbox.
pub data Lot {
  item: Text,
  count: Count,
  campaign: Text? = none,  // the campaign that sent this letter
  rest: json.Unknown = json.Unknown.empty(),
}

pub Lot is Json

pub spec fn count_of(lots: [Lot], item: Str) -> Int {
  lots.sum(lot => if lot.item == item { lot.count } else { 0 })
}

pub fn total(lots: [Lot], item: Str) -> Int {
  claim result == count_of(lots, item)

  lots.sum(lot => if lot.item == item { lot.count } else { 0 })
}

// A stack is special if it has any of the game's own fields, and otherwise it's ordinary. This
// doesn't apply to letters.
fn Lot.is_ordinary(self, item: Str) -> Bool { @item == item and @rest == json.Unknown.empty() }

pub spec fn special_stacks(stacks: [Lot]) -> [Lot] {
  stacks.filter(stack => stack.rest != json.Unknown.empty())
}

pub spec fn is_ordinary_stack(stack: Lot, item: Str) -> Bool {
  stack.item == item and stack.rest == json.Unknown.empty()
}

pub spec fn count_ordinary(stacks: [Lot], item: Str) -> Int {
  stacks.sum(stack => if is_ordinary_stack(stack, item) { stack.count } else { 0 })
}

pub fn total_ordinary(stacks: [Lot], item: Str) -> Int {
  claim result == count_ordinary(stacks, item)

  stacks.sum(stack => if stack.is_ordinary(item) { stack.count } else { 0 })
}

// Tops up the item's ordinary stacks, and then starts new ones in the free slots. Returns what
// didn't fit.
pub fn fill(
  edit stacks: List<Lot>,
  slots: Count,
  item: Str,
  count: Count,
  limit: PositiveCount,
) -> Count {
  claim result <= count
  claim every any_item: Text {
    count_ordinary(stacks, any_item)
      == count_ordinary(old stacks, any_item) + if any_item == item { count - result } else { 0 }
  }

  claim identical(special_stacks(stacks), special_stacks(old stacks))
  claim (old stacks).size <= stacks.size <= max(slots, (old stacks).size)
  claim every at, stack in stacks {
    (at < (old stacks).size and stack == (old stacks)[at])
      or (stack.item == item and stack.count <= limit)
  }

  claim only_topped_up(old stacks, stacks)

  // Something overflows only if there's no room left for it.
  claim if result > 0 { stacks.size >= slots and are_full(stacks, item, limit) }

  // A free slot is used only when the stacks that were there are full.
  claim if stacks.size > (old stacks).size { are_full(stacks[..(old stacks).size], item, limit) }

  var left = count
  for at in 0..stacks.size {
    if stacks[at].is_ordinary(item) and stacks[at].count < limit {
      added = min(left, limit - stacks[at].count)
      stacks[at].count += added
      left -= added
    }
  }

  while left > 0 and stacks.size < slots {
    added = min(left, limit)
    stacks.push(Lot { item, count: added })
    left -= added
  }

  left
}

// Each stack is still in its place, with the same fields and no fewer items.
pub spec fn only_topped_up(before: [Lot], after: [Lot]) -> Bool {
  before.size <= after.size and every at, stack in before { covers(after[at], stack) }
}

// The two are alike in all but their counts, and `lot` has at least as many.
pub spec fn covers(lot: Lot, part: Lot) -> Bool {
  lot.count >= part.count and identical(Lot { ..lot, count: part.count }, part)
}

pub spec fn are_full(stacks: [Lot], item: Str, limit: Int) -> Bool {
  every stack in stacks { not is_ordinary_stack(stack, item) or stack.count >= limit }
}

// With a campaign, its letters of the item match. With none, the item's ordinary stacks do.
fn Lot.matches(self, item: Str, campaign: Str?) -> Bool {
  if campaign is none { @is_ordinary(item) } else { @item == item and @campaign == campaign }
}

spec fn is_match(lot: Lot, item: Str, campaign: Str?) -> Bool {
  id = campaign else return is_ordinary_stack(lot, item)
  lot.item == item and lot.campaign == id
}

pub spec fn count_matching(lots: [Lot], item: Str, campaign: Str?) -> Int {
  lots.sum(lot => if is_match(lot, item, campaign) { lot.count } else { 0 })
}

pub fn total_from(letters: [Lot], item: Str, campaign: Str) -> Int {
  claim result == count_matching(letters, item, campaign)

  letters.sum(lot => if lot.matches(item, campaign) { lot.count } else { 0 })
}

// Takes up to `count` from the lots that match, starting at the end, and removes those that it
// empties. Returns how many it took.
pub fn drain(edit lots: List<Lot>, item: Str, campaign: Str?, count: Count) -> Count {
  claim result == min(count, count_matching(old lots, item, campaign))
  claim every any_item: Text {
    count_of(lots, any_item)
      == count_of(old lots, any_item) - if any_item == item { result } else { 0 }
  }

  claim only_matching_changed(old lots, lots, item, campaign)
  claim only_reduced(old lots, lots)
  claim every other: Text { other == item or has_same_lots(old lots, lots, other) }
  claim if campaign is some(id) {
    identical(other_letters(lots, id), other_letters(old lots, id))
  }

  claim if campaign is none { identical(special_stacks(lots), special_stacks(old lots)) }
  claim if campaign is none {
    every any_item: Text {
      count_ordinary(lots, any_item)
        == count_ordinary(old lots, any_item) - if any_item == item { result } else { 0 }
    }
  }

  var left = count
  for at in reverse 0..lots.size {
    invariant at <= lots.size and lots[..at] == (old lots)[..at]

    // The lots from `at` on have given all that they could.
    invariant count - left == min(count, count_matching((old lots)[at..], item, campaign))

    if left > 0 and lots[at].matches(item, campaign) {
      taken = min(left, lots[at].count)
      left -= taken
      if taken == lots[at].count { _ = lots.remove(at) } else { lots[at].count -= taken }
    }
  }

  count - left
}

// No lot has been added, has grown or has had a field changed. So of any kind of lot, and from any
// count upward, there are no more than there were.
pub spec fn only_reduced(before: [Lot], after: [Lot]) -> Bool {
  after.size <= before.size and every least: Lot {
    after.count(lot => covers(lot, least)) <= before.count(lot => covers(lot, least))
  }
}

pub spec fn has_same_lots(before: [Lot], after: [Lot], item: Str) -> Bool {
  identical(after.filter(lot => lot.item == item), before.filter(lot => lot.item == item))
}

// The letters that the campaign didn't send, with those that have no campaign.
pub spec fn other_letters(letters: [Lot], id: Str) -> [Lot] {
  letters.filter(letter => letter.campaign != id)
}

// Other items' letters, and other campaigns', hold as much as before.
spec fn only_matching_changed(before: [Lot], after: [Lot], item: Str, campaign: Str?) -> Bool {
  every other_item: Text, sender: Text {
    if other_item != item or (campaign is some(id) and id != sender) {
      count_matching(after, other_item, sender) == count_matching(before, other_item, sender)
    }
  }
}
