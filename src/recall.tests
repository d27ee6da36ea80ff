import json
import ./amend
import ./campaign { Portion }
import ./grant
import ./letters { Letter }
import ./player { Amended }
import ./samples { Amount, Few, add_spent, ann, drink, give, potion_gift, take_back }
import ./stacks { Lot }

test "an untouched gift is all taken back, once" {
  var player = ann()
  expect not recall(edit player, "a")
  give(edit player, "a", 30)
  expect take_back(edit player, "a") == 30
  expect not recall(edit player, "a")
  expect player.inventory == ann().inventory and player.mailbox.is_empty()
}

test "what was used isn't made up from the player's own items" {
  used = each(0..=15)
  var player = ann()
  give(edit player, "a", 5)
  drink(edit player, used)
  if each(false, true) { player.spent = Map() }  // This game keeps no count.
  expect take_back(edit player, "a") == max(5 - used, 0)
}

test "items that were earned after the gift was used are kept" {
  var player = ann()
  give(edit player, "a", 5)
  drink(edit player, 4)
  player.inventory[0].count += 9
  expect take_back(edit player, "a") == 1
}

test "an unopened letter is taken back, whatever else was used" {
  var player = ann()
  give(edit player, "a", 30)
  drink(edit player, 20)
  expect take_back(edit player, "a") == 20
}

test "a used gift isn't made up from a later one" {
  var player = ann()
  give(edit player, "a", 5)
  player.inventory[0].count -= 5
  give(edit player, "b", 5)
  expect take_back(edit player, "a") == 0
  expect take_back(edit player, "b") == 5
}

test "recalling one gift doesn't look like using up another" {
  (first, second) = each(("a", "b"), ("b", "a"))
  var player = ann()
  give(edit player, "a", 7)
  give(edit player, "b", 7)
  expect take_back(edit player, first) == 7 and take_back(edit player, second) == 7
}

test "after the game resets its count, only the letter is taken" {
  var player = ann()
  drink(edit player, 1)
  give(edit player, "a", 30)
  player.spent = Map()
  expect take_back(edit player, "a") == 19
}

test "a recall counts from the last amend, and adds to what was taken back" {
  // Of the 30 that she has had, 22 were gone by then. The other 8 were in her stack.
  amended = Amended { gone: 22, shortfall: 0, unopened: 0 }
  entry = Entry { given: 70, mailed: 9, own_before: -20, spent_before: 0, taken_back: 40, amended }
  var player = ann()
  player.receipts["a"] = Receipt { items: Map.of_pairs([("potion", entry)]) }
  drink(edit player, 3)
  expect take_back(edit player, "a") == 5 and player.inventory[0].count == 2
  expect player.receipts["a"].items["potion"].taken_back == 45
}

table Fields         | text: Str                          | is_special: Bool {
  plain              | ""                                 | false
  campaign           | `,"campaign":"a"`                  | false
  rare               | `,"quality":"rare"`                | true
  null_valued        | `,"bound":null`                    | true
  rare_with_campaign | `,"campaign":"a","quality":"rare"` | true
}

type Item = potion | gem
data Sample { item: Item, count: Amount, fields: Fields }

fn Sample.json_text(self) -> Text {
  "\{\"item\":\"{@item.name}\",\"count\":{@count}{@fields.text}}"
}

fn lots(samples: [Sample]) -> List<Lot> {
  samples.map(sample => json.decode<Lot>(sample.json_text()))
}

fn parcels(samples: [Sample]) -> List<Letter> { lots(samples).map(lot => Letter.parcel(lot)) }

fn special_lots(samples: [Sample]) -> List<Lot> {
  lots(samples.filter(sample => sample.fields.is_special))
}

test "whatever special stacks come and go, a recall keeps them and undoes the grant" (
  carried: List<Sample>,
  mailed: List<Sample>,
  free_slots: Amount,
  portions: List<(Item, Few, Few)>,
  later: List<Sample>?,
) {
  gift = Map.of(
    portions,
    ((item, count, stack_limit)) => ("{item.name}", Portion { count, stack_limit }),
  )
  var player = Player {
    slots: carried.size + free_slots,
    inventory: lots(carried),
    mailbox: parcels(mailed),
  }

  var special = special_lots(carried)
  expect grant.grant(edit player, "a", gift)
  expect player.inventory.filter(stack => special.has(stack)) == special

  if later is some(samples) {
    player.inventory.retain(stack => not special.has(stack))
    special = special_lots(samples)
    player.inventory.extend(special)
  }

  expect recall(edit player, "a")
  expect player.inventory.filter(stack => special.has(stack)) == special
  expect player.mailbox == parcels(mailed)
  for item in Item.all {
    before = carried.filter(sample => sample.item == item and not sample.fields.is_special)
    after = player.inventory.filter(stack => stack.item == item.name and not special.has(stack))
    expect after.sum(stack => stack.count) == before.sum(sample => sample.count)
  }
}

test "what has become special isn't made up from the player's own items" {
  improved = each(1..=15)
  rare = lots([Sample { item: :potion, count: improved, fields: :rare }])
  var player = Player { ..ann(), slots: 2 }
  give(edit player, "a", 5)
  player.inventory[0].count -= improved
  player.inventory.extend(rare)
  expect take_back(edit player, "a") == max(5 - improved, 0)
  expect player.inventory == [Lot { item: "potion", count: min(10, 15 - improved) }] + rare
}

test "a letter counts toward what a player holds, whatever fields it has" {
  mailbox = parcels([Sample { item: :potion, count: 3, fields: each(Fields.all) }])
  var player = Player { ..ann(), mailbox }
  give(edit player, "a", 5)
  player.mailbox.clear()
  expect take_back(edit player, "a") == 2
}

type FieldName = count | campaign | stet_version | text
type FieldValue = amount(Amount) | this_campaign | other(json.Sample)
data Note { has_null_item: Bool, fields: Map<FieldName, FieldValue> }
type Mail = goods(Sample) | note(Note)

fn Note.json_text(self) -> Text {
  var members = @fields.map(
    (name, value) => "\"{name.name}\":" + match value {
      :amount(count) => "{count}"
      :this_campaign => Text(`"a"`)
      :other(sample) => json.encode(sample.tree())
    }
  )

  if @has_null_item { members.push(`"item":null`) }
  "\{{members.join(",")}}"
}

fn Mail.json_text(self) -> Text {
  match self {
    :goods(sample) => sample.json_text()
    :note(note) => note.json_text()
  }
}

fn letters_in(file: Str) -> List<Text> {
  json.parse(file).at("mailbox").list(f: letter => json.normalize(letter.json()))
}

fn with_letters(file: Str, letters: [Text]) -> Text {
  var tree = json.parse(file).tree()
  expect tree.put("mailbox", json.parse("[{letters.join(",")}]").tree())
  json.encode(tree)
}

fn resaved(file: Str, change: fn(edit Player) -> Bool) -> Text {
  var found = player.parse(file)
  expect change(edit found)
  found.file_text()
}

test "whatever messages a player has or gets, they're kept, and a twin with none fares the same" (
  mail: List<Mail>,
  later: List<Note>,
  portion: (Few, Few),
  drunk: Amount,
) {
  gift = potion_gift(portion.0, stack_limit: portion.1)
  before = mail.map(letter => json.normalize(letter.json_text()))
  goods = mail.filter(letter => letter is :goods(_)).map(letter => letter.json_text())
  granted = [before, goods].map(letters => {
    resaved(with_letters(ann().file_text(), letters), (edit found) => {
      grant.grant(edit found, "a", gift)
    })
  })

  expect letters_in(granted[0]) == before + letters_in(granted[1])[goods.size..]
  expect with_letters(granted[0], []) == with_letters(granted[1], [])

  arrived = later.map(note => json.normalize(note.json_text()))
  played = [with_letters(granted[0], letters_in(granted[0]) + arrived), granted[1]]
  taken = played.map(file => resaved(file, (edit found) => {
    drink(edit found, min(drunk, 10))
    recall(edit found, "a")
  }))

  expect letters_in(taken[0]) == before + arrived
  expect with_letters(taken[0], []) == with_letters(taken[1], [])
}

// The model knows what a player's file can't: where each potion came from.
type Source = own | first | second
type Sender = Source where it is not :own

type Step =
  | give(Sender, Few)
  | amend(Sender, Amount)
  | recall(Sender)
  | drink(Source)
  | earn
  | get_letter(Few)
  | draw_from_letter
  | lose_letter
  | enchant(Source)
  | disenchant
  | find_special
  | use_special

// `special` counts the special stacks, which have one potion each.
data Potions { carried: List<Source> = [], letters: List<Source> = [], special: Int = 0 }

fn Potions.from(self, source: Source) -> Int { (@carried + @letters).count(each => each == source) }

fn rare_potion() -> Lot {
  json.decode<Lot>(`{"item": "potion", "count": 1, "quality": "rare"}`)
}

fn is_plain(stack: Lot) -> Bool { stack == Lot { item: "potion", count: stack.count } }

fn Player.take_out(edit self) {
  edit stack = @inventory.first_where(is_plain) else panic("the model has an ordinary potion")
  stack.count -= 1
  @inventory.retain(each => each.count > 0)
}

// The game's way to add a potion, which returns false if there's no room.
fn Player.pick_up(edit self) -> Bool {
  if edit @inventory.first_where(stack => is_plain(stack) and stack.count < 20) is some(stack) {
    stack.count += 1
    return true
  }

  if @inventory.size == @slots { return false }
  @inventory.push(Lot { item: "potion", count: 1 })
  true
}

fn lot_in(letter: Letter) -> Lot {
  :parcel(lot) = letter else panic("this model has no messages")
  lot
}

fn sender_of(letter: Letter) -> Source {
  Source.from_name(lot_in(letter).campaign else "own") else panic("only sources send letters")
}

fn remove_one(edit potions: List<Source>, source: Source) -> Bool {
  _ = potions.remove(potions.find(source) else return false)
  true
}

fn Potions.add(edit self, sender: Source, count: Int, slots: Int) {
  fitted = min(count, 20 * (slots - @special) - @carried.size)
  @carried.grow_by(fitted, sender)
  @letters.grow_by(count - fitted, sender)
}

fn Potions.remove(edit self, sender: Source, count: Int) {
  for _ in 0..count {
    _ = remove_one(edit @letters, sender) or remove_one(edit @carried, sender)
  }
}

type Slots = Int where 2 <= it <= 4

// `counts_enchanted` says whether the game adds to `spent` when a potion becomes special.
fn play(steps: [Step], slots: Slots, counts_enchanted: Bool) {
  var player = Player { ..ann(), slots }
  var model = Potions { carried: List.filled(10, Source.own) }
  var given = Map<Source, Int>()  // or after an amend, the least that then remained
  var recalled = Set<Source>()
  var gone = 0
  var gone_before = Map<Source, Int>()
  for step in steps + [Step.recall(:first), Step.recall(:second)] {
    match step {
      :give(sender, count) => if not given.has(sender) {
        give(edit player, sender.name, count)
        model.add(sender, count, slots)
        given[sender] = count
        gone_before[sender] = gone
      }
      :amend(sender, due) => if given.has(sender) and not recalled.has(sender) {
        had = player.receipts[sender.name].had("potion")
        _ = amend.amend(edit player, sender.name, potion_gift(due))
        change = player.receipts[sender.name].had("potion") - had
        least = max(given[sender] - (gone - gone_before[sender]), 0)
        if due >= had {
          expect change == due - had
          model.add(sender, change, slots)
        } else {
          expect min(had - due, least) <= -change <= min(had - due, model.from(sender))
          model.remove(sender, -change)
        }

        given[sender] = max(least + change, 0)
        gone_before[sender] = gone
      }
      :recall(sender) => if given.has(sender) and not recalled.has(sender) {
        recalled.add(sender)
        taken = take_back(edit player, sender.name)
        expect taken <= model.from(sender)
        expect taken >= given[sender] - (gone - gone_before[sender])
        model.remove(sender, taken)
      }
      :drink(source) => if remove_one(edit model.carried, source) {
        player.take_out()
        add_spent(edit player, 1)
        gone += 1
      }
      :earn => if player.pick_up() { model.carried.push(:own) }
      :get_letter(count) => {
        player.mailbox.push(:parcel(Lot { item: "potion", count }))
        model.letters.grow_by(count, :own)
      }
      :draw_from_letter => if not player.mailbox.is_empty() and player.pick_up() {
        sender = sender_of(player.mailbox[0])
        if edit player.mailbox[0] is :parcel(lot) { lot.count -= 1 }
        player.mailbox.retain(letter => lot_in(letter).count > 0)
        expect remove_one(edit model.letters, sender)
        model.carried.push(sender)
      }
      :lose_letter => if player.mailbox.pop() is some(letter) {
        count = lot_in(letter).count
        add_spent(edit player, count)
        for _ in 0..count { expect remove_one(edit model.letters, sender_of(letter)) }
        gone += count
      }
      :enchant(source) => if player.inventory.size < slots
          and remove_one(edit model.carried, source) {
        player.take_out()
        player.inventory.push(rare_potion())
        if counts_enchanted { add_spent(edit player, 1) }
        model.special += 1
        gone += 1
      }
      :disenchant => if player.inventory.find(rare_potion()) is some(at) {
        player.inventory[at] = Lot { item: "potion", count: 1 }
        model.special -= 1
        model.carried.push(:own)
      }
      :find_special => if player.inventory.size < slots {
        player.inventory.insert(0, rare_potion())
        model.special += 1
      }
      :use_special => if player.inventory.find(rare_potion()) is some(at) {
        _ = player.inventory.remove(at)
        add_spent(edit player, 1)
        model.special -= 1
        gone += 1
      }
    }

    expect player.inventory.size <= slots and player.inventory.all(stack => stack.count <= 20)
    expect player.inventory.filter(is_plain).sum(stack => stack.count) == model.carried.size
    expect player.inventory.filter(stack => not is_plain(stack))
      == List.filled(model.special, rare_potion())
    for source in Source.all {
      mailed = player.mailbox.filter(letter => sender_of(letter) == source)
      expect mailed.sum(letter => lot_in(letter).count)
        == model.letters.count(each => each == source)
    }
  }
}

test "however a player plays, an amend or a recall takes only potions from that gift" (
  steps: List<Step>,
  slots: Slots,
) {
  play(steps, slots, counts_enchanted: true)
}

test "that holds after any three steps that follow a gift" {
  choices: List<Step> = [
    :give(:second, 1),
    :amend(:first, 0),
    :amend(:first, 5),
    :amend(:first, 12),
    :recall(:first),
    :recall(:second),
    :drink(:first),
    :drink(:own),
    :earn,
    :get_letter(1),
    :draw_from_letter,
    :lose_letter,
    :enchant(:first),
    :enchant(:own),
    :disenchant,
    :find_special,
    :use_special,
  ]

  // The first gift fits, and the second is partly mailed.
  (count, slots) = each((1, 3), (11, 2))
  for a in choices {
    for b in choices {
      for c in choices {
        play([:find_special, :give(:first, count), a, b, c], slots, counts_enchanted: true)
      }
    }
  }
}

test "if enchanting isn't counted, it holds for a player who earns nothing" (
  steps: List<Step>,
  slots: Slots,
) {
  play(
    steps.filter(step => step is not :earn | :get_letter(_) | :disenchant),
    slots,
    counts_enchanted: false,
  )
}

test "a potion that's earned after the gift is enchanted is kept only if the game counts that" {
  counts_enchanted = each(true, false)
  var player = Player { slots: 2, inventory: [] }
  give(edit player, "a", 1)
  player.inventory = [rare_potion(), Lot { item: "potion", count: 1 }]
  if counts_enchanted { add_spent(edit player, 1) }
  expect take_back(edit player, "a") == if counts_enchanted { 0 } else { 1 }
}
