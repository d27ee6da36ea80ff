// Counts items, puts them into an inventory's stacks, and takes them out again.
import json { Json }

// With this limit, all the counts in the largest file that json reads add up to less than 10^18.
const max_count = 10_000_000_000

pub type Count = Int where 0 <= it <= max_count
pub type PositiveCount = Int where 1 <= it <= max_count

// Some of one item: a stack in an inventory, or a parcel in a mailbox.
pub data Lot {
  item: Text,
  count: Count,
  campaign: Text? = none,  // the campaign that sent this letter
  rest: json.Unknown = json.Unknown.empty(),
}

pub Lot is Json

// A stack is special if it has any of the game's own fields, and otherwise it's ordinary. This
// doesn't apply to letters.
fn Lot.is_ordinary(self, item: Str) -> Bool { @item == item and @rest == json.Unknown.empty() }

pub spec fn special_stacks(stacks: [Lot]) -> [Lot] {
  stacks.filter(stack => stack.rest != json.Unknown.empty())
}

pub spec fn is_ordinary_stack(stack: Lot, item: Str) -> Bool {
  stack.item == item and stack.rest == json.Unknown.empty()
}

pub spec fn count_ordinary(stacks: [Lot], item: Str) -> Int {
  stacks.sum(stack => if is_ordinary_stack(stack, item) { stack.count } else { 0 })
}

pub fn total_ordinary(stacks: [Lot], item: Str) -> Int {
  claim result == count_ordinary(stacks, item)

  stacks.sum(stack => if stack.is_ordinary(item) { stack.count } else { 0 })
}

// Tops up the item's ordinary stacks, and then starts new ones in the free slots. Returns what
// didn't fit.
pub fn fill(
  edit stacks: List<Lot>,
  slots: Count,
  item: Str,
  count: Count,
  limit: PositiveCount,
) -> Count {
  claim result <= count
  claim every any_item: Text {
    count_ordinary(stacks, any_item)
      == count_ordinary(old stacks, any_item) + if any_item == item { count - result } else { 0 }
  }

  claim identical(special_stacks(stacks), special_stacks(old stacks))
  claim (old stacks).size <= stacks.size <= max(slots, (old stacks).size)
  claim every at, stack in stacks {
    (at < (old stacks).size and stack == (old stacks)[at])
      or (stack.item == item and stack.count <= limit)
  }

  claim only_topped_up(old stacks, stacks)

  // Something overflows only if there's no room left for it.
  claim if result > 0 { stacks.size >= slots and are_full(stacks, item, limit) }

  // A free slot is used only when the stacks that were there are full.
  claim if stacks.size > (old stacks).size { are_full(stacks[..(old stacks).size], item, limit) }

  var left = count
  for at in 0..stacks.size {
    if stacks[at].is_ordinary(item) and stacks[at].count < limit {
      added = min(left, limit - stacks[at].count)
      stacks[at].count += added
      left -= added
    }
  }

  while left > 0 and stacks.size < slots {
    added = min(left, limit)
    stacks.push(Lot { item, count: added })
    left -= added
  }

  left
}

// Each stack is still in its place, with the same fields and no fewer items.
pub spec fn only_topped_up(before: [Lot], after: [Lot]) -> Bool {
  before.size <= after.size and every at, stack in before { covers(after[at], stack) }
}

// The two are alike in all but their counts, and `lot` has at least as many.
pub spec fn covers(lot: Lot, part: Lot) -> Bool {
  lot.count >= part.count and identical(Lot { ..lot, count: part.count }, part)
}

pub spec fn are_full(stacks: [Lot], item: Str, limit: Int) -> Bool {
  every stack in stacks { not is_ordinary_stack(stack, item) or stack.count >= limit }
}

// Takes up to `count` from the item's ordinary stacks, starting at the end, and removes those that
// it empties. Returns how many it took.
pub fn drain(edit stacks: List<Lot>, item: Str, count: Count) -> Count {
  claim result == min(count, count_ordinary(old stacks, item))
  claim only_reduced(old stacks, stacks)
  claim every other: Text { other == item or has_same_lots(old stacks, stacks, other) }
  claim identical(special_stacks(stacks), special_stacks(old stacks))
  claim every any_item: Text {
    count_ordinary(stacks, any_item)
      == count_ordinary(old stacks, any_item) - if any_item == item { result } else { 0 }
  }

  var left = count
  for at in reverse 0..stacks.size {
    invariant at <= stacks.size and stacks[..at] == (old stacks)[..at]

    // The stacks from `at` on have given all that they could.
    invariant count - left == min(count, count_ordinary((old stacks)[at..], item))

    if left > 0 and stacks[at].is_ordinary(item) {
      taken = min(left, stacks[at].count)
      left -= taken
      if taken == stacks[at].count { _ = stacks.remove(at) } else { stacks[at].count -= taken }
    }
  }

  count - left
}

// No lot has been added, has grown or has had a field changed. So of any kind of lot, and from any
// count upward, there are no more than there were.
pub spec fn only_reduced(before: [Lot], after: [Lot]) -> Bool {
  after.size <= before.size and every least: Lot {
    after.count(lot => covers(lot, least)) <= before.count(lot => covers(lot, least))
  }
}

pub proof fn each_is_covered(before: [Lot], after: [Lot]) {
  require only_reduced(before, after)

  claim every lot in after {
    any earlier in before { covers(earlier, lot) }
  }
}

pub spec fn has_same_lots(before: [Lot], after: [Lot], item: Str) -> Bool {
  identical(after.filter(lot => lot.item == item), before.filter(lot => lot.item == item))
}
