// Whole runs, in any order, agree with a plain model of the rules.
import server/scenarios { write_file }
import ../letters
import ./helpers {
  drink, due_header, expect_run, gift_header, saved, shortfall_header, terms, while_playing,
  with_tool, write_list,
}

type Name = ann | bo | cy
type Id = a | b
type Lost = Int where 0 <= it <= 400
type Sips = Int where 1 <= it <= 20

// A run's `Name` is a player who's busy throughout. An amend first corrects some rows of the list.
type Action =
  | grant(Id, Name?)
  | amend(Id, Name?, Map<Name, Lost>)
  | recall(Id, Name?)
  | drink(Name, Sips)
  | spoil_progress(Id)

type Actions = List<Action> where it.size <= 12

// A plain model of the rules, for players who have one slot. It uses none of the tool's code.
data ModelGift {
  due: Int = 0,
  given: Int = 0,
  mailed: Int = 0,
  taken_back: Int = 0,
  in_letters: Int = 0,  // what remains there
  in_stack: Int = 0,
  is_recalled: Bool = false,
}

data ModelPlayer {
  lost: Int,
  carried: Int = 10,
  mailed: Int = 0,
  gifts: Map<Id, ModelGift> = Map(),
}

fn ModelPlayer.due(self) -> Int {
  if @lost >= 10 { min(50, @lost.ceil_div(6)) } else { 0 }
}

fn ModelPlayer.give(edit self, id: Id, count: Int) {
  mailed = max(@carried + count - 20, 0)
  @carried += count - mailed
  @mailed += mailed
  edit gift = @gifts.get_or_insert(id, ModelGift {})
  gift.given += count
  gift.mailed += mailed
  gift.in_letters += mailed
  gift.in_stack += count - mailed
}

fn ModelPlayer.take_back(edit self, id: Id, count: Int) {
  edit gift = @gifts[id]
  for _ in 0..count {
    if gift.in_letters > 0 {
      gift.in_letters -= 1
      @mailed -= 1
    } else if gift.in_stack > 0 {
      gift.in_stack -= 1
      @carried -= 1
    } else {
      break
    }

    gift.taken_back += 1
  }
}

fn ModelPlayer.settle(edit self, id: Id) {
  had = if @gifts.get(id) is some(gift) { gift.given - gift.taken_back } else { 0 }
  if had < @due() { @give(id, @due() - had) } else { @take_back(id, had - @due()) }
  @gifts[id].due = @due()
}

data Model { players: Map<Name, ModelPlayer>, begun: Set<Id> = Set(), recalled: Set<Id> = Set() }

// Returns the exit code and the table, as `Model.amend` and `Model.recall` do.
fn Model.grant(edit self, id: Id, busy: Name?) -> (Int, Text) {
  if @recalled.has(id) { return (2, "") }
  var code = 0, printed = Text(gift_header)
  for name in Name.all {
    edit one = @players[name]
    if one.due() == 0 { continue }
    if not one.gifts.has(id) {
      @begun.add(id)  // They're paid or left busy.
      if name != busy { one.settle(id) } else if code == 0 { code = 3 }
    }

    gift = one.gifts.get(id) else continue
    if gift.due == one.due() {
      printed.add("{name.name},potion,{gift.given},{gift.mailed}\n")
    } else {
      code = 1
    }
  }

  (code, printed)
}

fn Model.amend(edit self, id: Id, busy: Name?) -> (Int, Text) {
  if @recalled.has(id) or not @begun.has(id) { return (2, "") }
  var code = 0, printed = Text(due_header)
  for name in Name.all {
    edit one = @players[name]
    if (one.gifts.get(id)?.due else 0) != one.due() {
      if name == busy {
        code = 3
        continue
      }

      one.settle(id)
    }

    ModelGift { due, given, mailed, taken_back, .. } = one.gifts.get(id) else continue
    shortfall = given - taken_back - due
    printed.add("{name.name},potion,{due},{given},{mailed},{taken_back},{shortfall}\n")
  }

  (code, printed)
}

fn Model.recall(edit self, id: Id, busy: Name?) -> (Int, Text) {
  if not @begun.has(id) { return (2, "") }
  @recalled.add(id)
  var code = 0, printed = Text(shortfall_header)
  for name in Name.all {
    edit one = @players[name]
    gift = one.gifts.get(id) else continue
    if not gift.is_recalled {
      if name == busy {
        code = 3
        continue
      }

      one.take_back(id, gift.given)
      one.gifts[id].is_recalled = true
    }

    taken = one.gifts[id].taken_back
    if taken < gift.given {
      printed.add("{name.name},potion,{gift.given},{taken},{gift.given - taken}\n")
    }
  }

  (code, printed)
}

fn expect_as_model(command: Str, busy: Name?, expected: (Int, Text)) {
  name = busy else return expect_run(command, expected.0, expected.1)
  while_playing(name.name, () => expect_run(command, expected.0, expected.1))
}

// About a third of the rows are in capitals, which makes no difference to the model.
fn Model.write_list(self) {
  rows = [Name.cy, Name.ann, Name.bo].map(name => {
    lost = @players[name].lost
    "{if lost % 3 == 1 { name.name.upper_ascii() } else { Text(name.name) }},{lost}"
  })

  write_list(rows)
}

fn compare_with_model(lost: [Lost; 3], actions: [Action]) {
  for id in Id.all {
    write_file("{id.name}.json", terms.replace("jan-7", id.name))
  }

  var model = Model {
    players: Map.of(Name.all, name => (name, ModelPlayer { lost: lost[Int(name)] })),
  }

  model.write_list()
  for action in actions + [Action.recall(:a, none), Action.recall(:b, none)] {
    match action {
      :grant(id, busy) =>
        expect_as_model("grant players {id.name}.json lost.csv", busy, model.grant(id, busy))
      :amend(id, busy, corrections) => {
        for name, minutes in corrections { model.players[name].lost = minutes }
        model.write_list()
        expect_as_model("amend players {id.name}.json lost.csv", busy, model.amend(id, busy))
      }
      :recall(id, busy) => expect_as_model("recall players {id.name}", busy, model.recall(id, busy))
      :drink(name, sips) => {
        edit one = model.players[name]
        count = min(sips, one.carried)
        if count > 0 { drink(name.name, count) }
        one.carried -= count
        for _, edit gift in one.gifts { gift.in_stack = max(gift.in_stack - count, 0) }
      }
      :spoil_progress(id) => write_file("players/.compensate/{id.name}.progress", "cy\nann\nzed\n")
    }

    for name, one in model.players {
      found = saved(name.name)
      expect found.inventory.sum(stack => stack.count) == one.carried
      expect letters.total(found.mailbox, "potion") == one.mailed
    }
  }
}

test "the files, the tables and the exit codes agree with a plain model" (
  lost: [Lost; 3],
  actions: Actions,
) with scenarios {
  with_tool(() => compare_with_model(lost, actions))
}

type Rounds = List<(Name?, [Lost; 3], Name, Sips)> where it.size <= 4

test "they agree through a run of amends, each of which is repeated after some play" (
  lost: [Lost; 3],
  rounds: Rounds,
) with scenarios {
  var actions: List<Action> = [:grant(:a, none), :grant(:b, none)]
  for (busy, corrected, drinker, sips) in rounds {
    actions.push(:amend(:a, busy, Map.of(Name.all, name => (name, corrected[Int(name)]))))
    actions.append([:drink(drinker, sips), :spoil_progress(:a), :amend(:a, none, Map())])
  }

  with_tool(() => compare_with_model(lost, actions))
}
