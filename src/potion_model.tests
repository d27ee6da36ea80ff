// Checks grants, amends and recalls against a model that knows what a player's file can't: where
// each potion came from.
import json
import ./amend
import ./letters { Letter }
import ./player { Player }
import ./samples { Amount, Few, add_spent, ann, give, potion_gift, take_back }
import ./stacks { Lot }

type Source = own | first | second
type Sender = Source where it is not :own

type Step =
  | give(Sender, Few)
  | amend(Sender, Amount)
  | recall(Sender)
  | drink(Source)
  | earn
  | get_letter(Few)
  | draw_from_letter
  | lose_letter
  | enchant(Source)
  | disenchant
  | find_special
  | use_special

// `special` counts the special stacks, which have one potion each.
data Potions { carried: List<Source> = [], letters: List<Source> = [], special: Int = 0 }

fn Potions.from(self, source: Source) -> Int { (@carried + @letters).count(each => each == source) }

fn rare_potion() -> Lot {
  json.decode<Lot>(`{"item": "potion", "count": 1, "quality": "rare"}`)
}

fn is_plain(stack: Lot) -> Bool { stack == Lot { item: "potion", count: stack.count } }

fn Player.take_out(edit self) {
  edit stack = @inventory.first_where(is_plain) else panic("the model has an ordinary potion")
  stack.count -= 1
  @inventory.retain(each => each.count > 0)
}

// The game's way to add a potion, which returns false if there's no room.
fn Player.pick_up(edit self) -> Bool {
  if edit @inventory.first_where(stack => is_plain(stack) and stack.count < 20) is some(stack) {
    stack.count += 1
    return true
  }

  if @inventory.size == @slots { return false }
  @inventory.push(Lot { item: "potion", count: 1 })
  true
}

fn lot_in(letter: Letter) -> Lot {
  :parcel(lot) = letter else panic("this model has no messages")
  lot
}

fn sender_of(letter: Letter) -> Source {
  Source.from_name(lot_in(letter).campaign else "own") else panic("only sources send letters")
}

fn remove_one(edit potions: List<Source>, source: Source) -> Bool {
  _ = potions.remove(potions.find(source) else return false)
  true
}

fn Potions.add(edit self, sender: Source, count: Int, slots: Int) {
  fitted = min(count, 20 * (slots - @special) - @carried.size)
  @carried.grow_by(fitted, sender)
  @letters.grow_by(count - fitted, sender)
}

fn Potions.remove(edit self, sender: Source, count: Int) {
  for _ in 0..count {
    _ = remove_one(edit @letters, sender) or remove_one(edit @carried, sender)
  }
}

type Slots = Int where 2 <= it <= 4

// `counts_enchanted` says whether the game adds to `spent` when a potion becomes special.
fn play(steps: [Step], slots: Slots, counts_enchanted: Bool) {
  var player = Player { ..ann(), slots }
  var model = Potions { carried: List.filled(10, Source.own) }
  var given = Map<Source, Int>()  // or after an amend, the least that then remained
  var recalled = Set<Source>()
  var gone = 0
  var gone_before = Map<Source, Int>()
  for step in steps + [Step.recall(:first), Step.recall(:second)] {
    match step {
      :give(sender, count) => if not given.has(sender) {
        give(edit player, sender.name, count)
        model.add(sender, count, slots)
        given[sender] = count
        gone_before[sender] = gone
      }
      :amend(sender, due) => if given.has(sender) and not recalled.has(sender) {
        had = player.receipts[sender.name].had("potion")
        _ = amend.amend(edit player, sender.name, potion_gift(due))
        change = player.receipts[sender.name].had("potion") - had
        least = max(given[sender] - (gone - gone_before[sender]), 0)
        if due >= had {
          expect change == due - had
          model.add(sender, change, slots)
        } else {
          expect min(had - due, least) <= -change <= min(had - due, model.from(sender))
          model.remove(sender, -change)
        }

        given[sender] = max(least + change, 0)
        gone_before[sender] = gone
      }
      :recall(sender) => if given.has(sender) and not recalled.has(sender) {
        recalled.add(sender)
        taken = take_back(edit player, sender.name)
        expect taken <= model.from(sender)
        expect taken >= given[sender] - (gone - gone_before[sender])
        model.remove(sender, taken)
      }
      :drink(source) => if remove_one(edit model.carried, source) {
        player.take_out()
        add_spent(edit player, 1)
        gone += 1
      }
      :earn => if player.pick_up() { model.carried.push(:own) }
      :get_letter(count) => {
        player.mailbox.push(:parcel(Lot { item: "potion", count }))
        model.letters.grow_by(count, :own)
      }
      :draw_from_letter => if not player.mailbox.is_empty() and player.pick_up() {
        sender = sender_of(player.mailbox[0])
        if edit player.mailbox[0] is :parcel(lot) { lot.count -= 1 }
        player.mailbox.retain(letter => lot_in(letter).count > 0)
        expect remove_one(edit model.letters, sender)
        model.carried.push(sender)
      }
      :lose_letter => if player.mailbox.pop() is some(letter) {
        count = lot_in(letter).count
        add_spent(edit player, count)
        for _ in 0..count { expect remove_one(edit model.letters, sender_of(letter)) }
        gone += count
      }
      :enchant(source) => if player.inventory.size < slots
          and remove_one(edit model.carried, source) {
        player.take_out()
        player.inventory.push(rare_potion())
        if counts_enchanted { add_spent(edit player, 1) }
        model.special += 1
        gone += 1
      }
      :disenchant => if player.inventory.find(rare_potion()) is some(at) {
        player.inventory[at] = Lot { item: "potion", count: 1 }
        model.special -= 1
        model.carried.push(:own)
      }
      :find_special => if player.inventory.size < slots {
        player.inventory.insert(0, rare_potion())
        model.special += 1
      }
      :use_special => if player.inventory.find(rare_potion()) is some(at) {
        _ = player.inventory.remove(at)
        add_spent(edit player, 1)
        model.special -= 1
        gone += 1
      }
    }

    expect player.inventory.size <= slots and player.inventory.all(stack => stack.count <= 20)
    expect player.inventory.filter(is_plain).sum(stack => stack.count) == model.carried.size
    expect player.inventory.filter(stack => not is_plain(stack))
      == List.filled(model.special, rare_potion())
    for source in Source.all {
      mailed = player.mailbox.filter(letter => sender_of(letter) == source)
      expect mailed.sum(letter => lot_in(letter).count)
        == model.letters.count(each => each == source)
    }
  }
}

test "however a player plays, an amend or a recall takes only potions from that gift" (
  steps: List<Step>,
  slots: Slots,
) {
  play(steps, slots, counts_enchanted: true)
}

test "that holds after any three steps that follow a gift" {
  choices: List<Step> = [
    :give(:second, 1),
    :amend(:first, 0),
    :amend(:first, 5),
    :amend(:first, 12),
    :recall(:first),
    :recall(:second),
    :drink(:first),
    :drink(:own),
    :earn,
    :get_letter(1),
    :draw_from_letter,
    :lose_letter,
    :enchant(:first),
    :enchant(:own),
    :disenchant,
    :find_special,
    :use_special,
  ]

  // The first gift fits, and the second is partly mailed.
  (count, slots) = each((1, 3), (11, 2))
  for a in choices {
    for b in choices {
      for c in choices {
        play([:find_special, :give(:first, count), a, b, c], slots, counts_enchanted: true)
      }
    }
  }
}

test "if enchanting isn't counted, it holds for a player who earns nothing" (
  steps: List<Step>,
  slots: Slots,
) {
  play(
    steps.filter(step => step is not :earn | :get_letter(_) | :disenchant),
    slots,
    counts_enchanted: false,
  )
}

test "a potion that's earned after the gift is enchanted is kept only if the game counts that" {
  counts_enchanted = each(true, false)
  var player = Player { slots: 2, inventory: [] }
  give(edit player, "a", 1)
  player.inventory = [rare_potion(), Lot { item: "potion", count: 1 }]
  if counts_enchanted { add_spent(edit player, 1) }
  expect take_back(edit player, "a") == if counts_enchanted { 0 } else { 1 }
}
