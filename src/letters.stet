// Counts the items in a mailbox, and takes a campaign's out again.
import format
import json { Json }
import ./stacks { Count, Lot, covers }

// A message holds no items. It's kept as the game wrote it, so none of its fields means anything.
pub type Letter = parcel(Lot) | message(json.RawJson)

pub Letter is Json {
  fn put_to(self, edit out: json.Out, depth: format.Levels) {
    match self {
      :parcel(lot) => Json.put_to(lot, edit out, depth)
      :message(source) => Json.put_to(source, edit out, depth)
    }
  }

  fn get_from<I: format.Reader of json.In>(edit input: I, depth: format.Levels) -> Letter? {
    source = try input.own(own => json.get<json.RawJson>(edit own))
    parse(source) catch _ {
      input.read_or_unfit(none, "must be a message, or have a valid item and count")
    }
  }
}

fn parse(take source: json.RawJson) -> Letter {
  options = json.Options { allow_duplicates: true, keep_deeper_raw: true }
  if is_message(json.parse_with(source.text(), options).root()) { return :message(source) }
  :parcel(json.decode_saved<Lot>(source.text()))
}

fn is_message(letter: json.Node) -> Bool {
  fields = letter.as_object() else return not letter.has_value()
  not fields.any(field => field.name == "item" and field.value.has_value())
}

pub spec fn messages(letters: [Letter]) -> [Letter] {
  letters.filter(letter => letter is :message(_))
}

pub spec fn count_mailed(letters: [Letter], item: Str) -> Int {
  letters.sum(letter => if letter is :parcel(lot) and lot.item == item { lot.count } else { 0 })
}

pub fn total(letters: [Letter], item: Str) -> Int {
  claim result == count_mailed(letters, item)

  letters.sum(letter => if letter is :parcel(lot) and lot.item == item { lot.count } else { 0 })
}

fn is_from(lot: Lot, item: Str, id: Str) -> Bool { lot.item == item and lot.campaign == id }

// How many of the item are in the campaign's letters.
pub spec fn count_from(letters: [Letter], item: Str, id: Str) -> Int {
  letters.sum(letter => {
    if letter is :parcel(lot) and lot.item == item and lot.campaign == id { lot.count } else { 0 }
  })
}

pub fn total_from(letters: [Letter], item: Str, id: Str) -> Int {
  claim result == count_from(letters, item, id)

  letters.sum(letter => if letter is :parcel(lot) and is_from(lot, item, id) {
    lot.count
  } else {
    0
  })
}

// Takes up to `count` from the campaign's letters of the item, starting at the end, and removes
// those that it empties. Returns how many it took.
pub fn drain(edit letters: List<Letter>, item: Str, id: Str, count: Count) -> Count {
  claim result == min(count, count_from(old letters, item, id))
  claim every any_item: Text {
    count_mailed(letters, any_item)
      == count_mailed(old letters, any_item) - if any_item == item { result } else { 0 }
  }

  claim count_from(letters, item, id) == count_from(old letters, item, id) - result

  // Other items' letters, and other campaigns', hold as much as before.
  claim every any_item: Text, sender: Text {
    (any_item == item and sender == id)
      or count_from(letters, any_item, sender) == count_from(old letters, any_item, sender)
  }

  claim only_reduced(old letters, letters)
  claim every other: Text {
    other == item or identical(parcels_of(letters, other), parcels_of(old letters, other))
  }

  claim identical(other_letters(letters, id), other_letters(old letters, id))
  claim identical(messages(letters), messages(old letters))

  var left = count
  for at in reverse 0..letters.size {
    invariant at <= letters.size and letters[..at] == (old letters)[..at]

    // The letters from `at` on have given all that they could.
    invariant count - left == min(count, count_from((old letters)[at..], item, id))

    if left > 0 and edit letters[at] is :parcel(lot) and is_from(lot, item, id) {
      taken = min(left, lot.count)
      left -= taken
      if taken == lot.count { _ = letters.remove(at) } else { lot.count -= taken }
    }
  }

  count - left
}

// No parcel has been added, has grown or has had a field changed, as in `stacks.only_reduced`.
pub spec fn only_reduced(before: [Letter], after: [Letter]) -> Bool {
  after.size <= before.size and every least: Lot {
    after.count(letter => letter is :parcel(lot) and covers(lot, least))
      <= before.count(letter => letter is :parcel(lot) and covers(lot, least))
  }
}

spec fn parcels_of(letters: [Letter], item: Str) -> [Letter] {
  letters.filter(letter => letter is :parcel(lot) and lot.item == item)
}

// The messages, and the parcels that the campaign didn't send.
pub spec fn other_letters(letters: [Letter], id: Str) -> [Letter] {
  letters.filter(letter => not (letter is :parcel(lot) and lot.campaign == id))
}
