import json

const sample = """
  \{"name": "Ånn \\"the bold\\"", "slots": 2, "xp": 123456789012345678901234567890,
   "position": [1.50, -0.0, 1e3], "guild": null,
   "inventory": [\{"slot": 7, "item": "potion", "count": 12}],
   "mailbox": [\{"item": "potion", "count": 3, "from": "bo"}],
   "spent": \{"potion": 4},
   "receipts": \{"jan-7": \{"recalled": false, "items": \{"potion":
     \{"given": 5, "mailed": 0, "own_before": 14, "spent_before": 0, "taken_back": 0}}}}}
  """

test "the game's own fields and numbers are written back as they were" {
  written = parse(sample).file_text()
  expect json.normalize(written) == json.normalize(sample)
  expect ["123456789012345678901234567890", "1.50", "-0.0", "1e3"].all(n => written.contains(n))
}

test "a stack or a letter is written back as it was, less a null campaign" (value: json.Sample) {
  campaign = each("", `, "campaign": null`, `, "campaign": ""`, `, "campaign": "jan-7"`)
  field = each("", ", \"quality\": {json.encode(value.tree())}")
  lots = "[\{\"item\": \"potion\", \"count\": 0{campaign}{field}}]"
  written = parse("\{\"slots\": 1, \"inventory\": {lots}, \"mailbox\": {lots}}").file_text()
  expected = lots.replace(`, "campaign": null`, "")
  for place in ["inventory", "mailbox"] {
    expect json.normalize(json.parse(written).at(place).json()) == json.normalize(expected)
  }
}

test "a message is written back as it was, whatever is in it" {
  message = each(
    `{}`,
    `null`,
    `{"text":"Hi","campaign":null,"item":null,"stet_version":1}`,
    `{"count":-1.50,"campaign":7,"stet_version":2}`,
    `{"text":"\ud83d","to":"a","to":"b"}`,
    `{"quote":{"item":"potion","count":3}}`,
    "\{\"thread\":{"[".repeat(300)}{"]".repeat(300)}}",
  )
  written = parse("\{\"slots\": 1, \"inventory\": [], \"mailbox\": [{message}]}").file_text()
  expect written.words().list().join("").contains("\"mailbox\":[{message}]")
}

test "a null mailbox or spent is read as a missing one" {
  field = each("mailbox", "spent")
  expect parse("\{\"slots\": 1, \"inventory\": [], \"{field}\": null}")
    == Player { slots: 1, inventory: [] }
}

test "a player's own items leave out what campaigns gave, and special stacks" {
  expect parse(sample.replace(`"slot": 7, `, "")).own("potion") == 10
  expect parse(sample).own("potion") == -2
  expect parse(sample).own("gem") == 0
}

test "a damaged file is refused, and never read as one with no receipts" {
  (right, wrong) = each(
    (`"count": 12`, `"count": -1`),
    (`"count": 12`, `"count": 10000000001`),
    (`"count": 3, `, ""),
    (`"count": 3`, `"count": null`),
    (`"count": 3`, `"count": -1`),
    (`"item": "potion", "count": 3`, `"item": false, "count": 3`),
    (`"from": "bo"`, `"item": null`),
    (`"mailbox": [`, `"mailbox": ["Hi", `),
    (`"inventory": [`, `"inventory": [null, `),
    (`"inventory": [`, `"inventory": [{"count": 1}, `),
    (`"inventory": [`, `"inventory": [{"item": null, "count": 1}, `),
    (`"inventory"`, `"inventory": null, "bag"`),
    (`"potion": 4`, `"potion": null`),
    (`"inventory"`, `"bag"`),
    (`"taken_back": 0`, `"taken_back": 6`),
    (`"given": 5`, `"given": 10000000001`),
    (`"given": 5`, `"given": 5, "amended": {"gone": 6, "shortfall": 0, "unopened": 0}`),
    (`"given": 5`, `"given": 5, "amended": {"gone": 1, "shortfall": 2, "unopened": 0}`),
    (`"given": 5`, `"given": 5, "amended": {}`),
    (`"recalled"`, `"recaled"`),
    (`"receipts": {`, `"receipts": {}, "receipts": {`),
    (`"receipts": {`, `"receipts": null, "other": {`),
    ("}}}}}", "}}}}"),
  )
  expect parse(sample.replace(right, wrong)) fails json.Error { .. }
}

// A name as the tool holds it, once it's read from a campaign or a player.
fn as_read(name: Str) -> Text { json.decode<Text>(surrogates.hide(json.quote(name))) }

fn with_names_read<T: Copy>(by_name: Map<Text, T>) -> Map<Text, T> {
  Map.of_pairs(by_name.map((name, value) => (as_read(name), value)))
}

test "a table shows a name as it was written" (name: Text) {
  expect surrogates.shown(as_read(name)) == name
}

// The proofs stop at `parse` and `file_text`, and a receipt that's lost there means a second gift.
test "a saved player reads back the same" (
  slots: Count,
  lots: List<(Text, Count, Text?)>,
  spent: Map<Text, Spent>,
  receipts: Map<Text, Receipt>,
) {
  inventory = lots.map(((item, count, campaign)) => {
    Lot { item: as_read(item), count, campaign: campaign.map(id => as_read(id)) }
  })

  mailbox = inventory.reversed().map(lot => Letter.parcel(lot))
  before = Player {
    slots,
    inventory,
    mailbox,
    spent: with_names_read(spent),
    receipts: with_names_read(Map.of_pairs(receipts.map((id, receipt) => {
      (Text(id), Receipt { ..receipt, items: with_names_read(receipt.items) })
    }))),
  }

  expect parse(before.file_text()) == before
}

// Pieces of a JSON string. Side by side, they make whole and broken pairs, and their lookalikes.
table Piece   | source: Str {
  high        | `\ud83d`
  low         | `\udE00`
  replacement | `\ufffd`
  nul         | `\u0000`
  backslash   | `\\`
  quote       | `\"`
  letter_u    | "u"
  hex         | "d83d"
  zeros       | "0000"
  accented    | `\u00e9`
  emoji       | "😀"
}

fn spelled(pieces: [Piece]) -> Text { "\"{pieces.map(piece => piece.source).join("")}\"" }

test "a save keeps every name and text exactly, wherever it is" (pieces: List<Piece>) {
  place = each(`"potion"`, `"jan-7"`, `"bo"`, `"from"`, `"guild"`, `"Hi"`)
  contents = sample
    .replace(`"from": "bo"}`, `"from": "bo", "campaign": "jan-7"}, {"text": "Hi"}`)
    .replace(place, spelled(pieces))
  expect json.normalize(parse(contents).file_text()) == json.normalize(contents)
}

test "two names are one item only if they're the same" (a: List<Piece>, b: List<Piece>) {
  lots = [a, b].map(name => "\{\"item\": {spelled(name)}, \"count\": 1}").join(", ")
  found = parse("\{\"slots\": 2, \"inventory\": [{lots}]}")
  expect (found.inventory[0].item == found.inventory[1].item)
    == (json.normalize(spelled(a)) == json.normalize(spelled(b)))
}

test "a campaign or an item can have a name that the format uses" {
  name = each("stet_version", "rest", "items", "recalled")
  contents = sample.replace("jan-7", name).replace("potion", name)
  expect parse(contents).receipts[name].items[name].given == 5
  expect json.normalize(parse(contents).file_text()) == json.normalize(contents)
}

test "a stet_version of 1 is left out by a save, and any other is refused" {
  field = each(`"slots"`, `"slot"`, `"from"`)
  written = parse(sample.replace(field, `"stet_version": 1, ` + field)).file_text()
  expect json.normalize(written) == json.normalize(sample)
  expect parse(sample.replace(field, `"stet_version": 2, ` + field)) fails json.Error { .. }
}
