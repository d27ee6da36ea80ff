import json
import ./campaign { Portion }
import ./grant
import ./letters { Letter }
import ./player { Amended }
import ./samples { Amount, Few, ann, drink, give, potion_gift, take_back }
import ./stacks { Lot }

test "an untouched gift is all taken back, once" {
  var player = ann()
  expect not recall(edit player, "a")
  give(edit player, "a", 30)
  expect take_back(edit player, "a") == 30
  expect not recall(edit player, "a")
  expect player.inventory == ann().inventory and player.mailbox.is_empty()
}

test "what was used isn't made up from the player's own items" {
  used = each(0..=15)
  var player = ann()
  give(edit player, "a", 5)
  drink(edit player, used)
  if each(false, true) { player.spent = Map() }  // This game keeps no count.
  expect take_back(edit player, "a") == max(5 - used, 0)
}

test "items that were earned after the gift was used are kept" {
  var player = ann()
  give(edit player, "a", 5)
  drink(edit player, 4)
  player.inventory[0].count += 9
  expect take_back(edit player, "a") == 1
}

test "an unopened letter is taken back, whatever else was used" {
  var player = ann()
  give(edit player, "a", 30)
  drink(edit player, 20)
  expect take_back(edit player, "a") == 20
}

test "a used gift isn't made up from a later one" {
  var player = ann()
  give(edit player, "a", 5)
  player.inventory[0].count -= 5
  give(edit player, "b", 5)
  expect take_back(edit player, "a") == 0
  expect take_back(edit player, "b") == 5
}

test "recalling one gift doesn't look like using up another" {
  (first, second) = each(("a", "b"), ("b", "a"))
  var player = ann()
  give(edit player, "a", 7)
  give(edit player, "b", 7)
  expect take_back(edit player, first) == 7 and take_back(edit player, second) == 7
}

test "after the game resets its count, only the letter is taken" {
  var player = ann()
  drink(edit player, 1)
  give(edit player, "a", 30)
  player.spent = Map()
  expect take_back(edit player, "a") == 19
}

test "a recall counts from the last amend, and adds to what was taken back" {
  // Of the 30 that she has had, 22 were gone by then. The other 8 were in her stack.
  amended = Amended { gone: 22, shortfall: 0, unopened: 0 }
  entry = Entry { given: 70, mailed: 9, own_before: -20, spent_before: 0, taken_back: 40, amended }
  var player = ann()
  player.receipts["a"] = Receipt { items: Map.of_pairs([("potion", entry)]) }
  drink(edit player, 3)
  expect take_back(edit player, "a") == 5 and player.inventory[0].count == 2
  expect player.receipts["a"].items["potion"].taken_back == 45
}

table Fields         | text: Str                          | is_special: Bool {
  plain              | ""                                 | false
  campaign           | `,"campaign":"a"`                  | false
  rare               | `,"quality":"rare"`                | true
  null_valued        | `,"bound":null`                    | true
  rare_with_campaign | `,"campaign":"a","quality":"rare"` | true
}

type Item = potion | gem
data Sample { item: Item, count: Amount, fields: Fields }

fn Sample.json_text(self) -> Text {
  "\{\"item\":\"{@item.name}\",\"count\":{@count}{@fields.text}}"
}

fn lots(samples: [Sample]) -> List<Lot> {
  samples.map(sample => json.decode<Lot>(sample.json_text()))
}

fn parcels(samples: [Sample]) -> List<Letter> { lots(samples).map(lot => Letter.parcel(lot)) }

fn special_lots(samples: [Sample]) -> List<Lot> {
  lots(samples.filter(sample => sample.fields.is_special))
}

test "whatever special stacks come and go, a recall keeps them and undoes the grant" (
  carried: List<Sample>,
  mailed: List<Sample>,
  free_slots: Amount,
  portions: List<(Item, Few, Few)>,
  later: List<Sample>?,
) {
  gift = Map.of(
    portions,
    ((item, count, stack_limit)) => ("{item.name}", Portion { count, stack_limit }),
  )
  var player = Player {
    slots: carried.size + free_slots,
    inventory: lots(carried),
    mailbox: parcels(mailed),
  }

  var special = special_lots(carried)
  expect grant.grant(edit player, "a", gift)
  expect player.inventory.filter(stack => special.has(stack)) == special

  if later is some(samples) {
    player.inventory.retain(stack => not special.has(stack))
    special = special_lots(samples)
    player.inventory.extend(special)
  }

  expect recall(edit player, "a")
  expect player.inventory.filter(stack => special.has(stack)) == special
  expect player.mailbox == parcels(mailed)
  for item in Item.all {
    before = carried.filter(sample => sample.item == item and not sample.fields.is_special)
    after = player.inventory.filter(stack => stack.item == item.name and not special.has(stack))
    expect after.sum(stack => stack.count) == before.sum(sample => sample.count)
  }
}

test "what has become special isn't made up from the player's own items" {
  improved = each(1..=15)
  rare = lots([Sample { item: :potion, count: improved, fields: :rare }])
  var player = Player { ..ann(), slots: 2 }
  give(edit player, "a", 5)
  player.inventory[0].count -= improved
  player.inventory.extend(rare)
  expect take_back(edit player, "a") == max(5 - improved, 0)
  expect player.inventory == [Lot { item: "potion", count: min(10, 15 - improved) }] + rare
}

test "a letter counts toward what a player holds, whatever fields it has" {
  mailbox = parcels([Sample { item: :potion, count: 3, fields: each(Fields.all) }])
  var player = Player { ..ann(), mailbox }
  give(edit player, "a", 5)
  player.mailbox.clear()
  expect take_back(edit player, "a") == 2
}

type FieldName = count | campaign | stet_version | text
type FieldValue = amount(Amount) | this_campaign | other(json.Sample)
data Note { has_null_item: Bool, fields: Map<FieldName, FieldValue> }
type Mail = goods(Sample) | note(Note)

fn Note.json_text(self) -> Text {
  var members = @fields.map(
    (name, value) => "\"{name.name}\":" + match value {
      :amount(count) => "{count}"
      :this_campaign => Text(`"a"`)
      :other(sample) => json.encode(sample.tree())
    }
  )

  if @has_null_item { members.push(`"item":null`) }
  "\{{members.join(",")}}"
}

fn Mail.json_text(self) -> Text {
  match self {
    :goods(sample) => sample.json_text()
    :note(note) => note.json_text()
  }
}

fn letters_in(file: Str) -> List<Text> {
  json.parse(file).at("mailbox").list(f: letter => json.normalize(letter.json()))
}

fn with_letters(file: Str, letters: [Text]) -> Text {
  var tree = json.parse(file).tree()
  expect tree.put("mailbox", json.parse("[{letters.join(",")}]").tree())
  json.encode(tree)
}

fn resaved(file: Str, change: fn(edit Player) -> Bool) -> Text {
  var found = player.parse(file)
  expect change(edit found)
  found.file_text()
}

test "whatever messages a player has or gets, they're kept, and a twin with none fares the same" (
  mail: List<Mail>,
  later: List<Note>,
  portion: (Few, Few),
  drunk: Amount,
) {
  gift = potion_gift(portion.0, stack_limit: portion.1)
  before = mail.map(letter => json.normalize(letter.json_text()))
  goods = mail.filter(letter => letter is :goods(_)).map(letter => letter.json_text())
  granted = [before, goods].map(letters => {
    resaved(with_letters(ann().file_text(), letters), (edit found) => {
      grant.grant(edit found, "a", gift)
    })
  })

  expect letters_in(granted[0]) == before + letters_in(granted[1])[goods.size..]
  expect with_letters(granted[0], []) == with_letters(granted[1], [])

  arrived = later.map(note => json.normalize(note.json_text()))
  played = [with_letters(granted[0], letters_in(granted[0]) + arrived), granted[1]]
  taken = played.map(file => resaved(file, (edit found) => {
    drink(edit found, min(drunk, 10))
    recall(edit found, "a")
  }))

  expect letters_in(taken[0]) == before + arrived
  expect with_letters(taken[0], []) == with_letters(taken[1], [])
}
