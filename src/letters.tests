fn gems(count: Count, campaign: Text?) -> Letter { :parcel(Lot { item: "gem", count, campaign }) }

const note = Letter.message(json.encode_raw("Hi"))

test "only the named campaign's letters are taken" {
  others: List<Letter> = [gems(2, "jan-8"), note, gems(3, none)]
  var letters = [gems(5, "jan-7")] + others
  expect drain(edit letters, "gem", "jan-7", 9) == 5
  expect letters == others
}

test "a letter that's partly taken keeps its place among the messages" {
  var letters: List<Letter> = [note, gems(5, "jan-7"), note]
  expect drain(edit letters, "gem", "jan-7", 3) == 3
  expect letters == [note, gems(2, "jan-7"), note]
}
