// These tests run the real main on a simulated machine, to try its input and output. Those in
// scenes/ try each of the tool's rules in the same way.
import io
import tasks
import server/scenarios { main_host, read_file, run_command, start_command, write_file }
import ./scenes/helpers {
  all_potions, amend_command, amended_table, drink, due_header, during, expect_no_change,
  expect_paid_once, expect_run, folder_listing, gift_header, gift_table, grant_command, list_of,
  lock_file, newcomer, potions, recall_command, remove_own_files, saved, shortfall_header, terms,
  while_playing, with_mistaken_grant, with_players, with_tool, write_list,
}

// Runs a scene on a simulated machine that has the tool and these files.
pub fn with_machine(files: [(Str, [u8])], scene: fn()) {
  scenarios.run(main, autostart: false, files: files, scene)
}

test "a game that saves under a read lock doesn't erase the gift" with scenarios {
  with_tool(() => {
    main_host().run_function(() => {
      file = io.open("players/ann.json")
      expect Disk.lock(file.handle, 0, 1 << 61, :shared) is :done
      contents = file.read_all()
      run = run_command("{grant_command} --wait 0s")
      io.save("players/ann.json", contents)
      expect run.exit_code == 3 and run.stderr.contains("ann: still busy")
    })

    expect run_command(grant_command).exit_code == 0
    expect_paid_once()
  })
}

test "bad input stops the run before anyone is paid" with scenarios {
  (file, contents, message) = each(
    ("jan-7.json", terms.replace("minimum", "least"), "least_minutes"),
    ("jan-7.json", "", "is empty"),
    ("lost.csv", list_of(["ann,180", "ann,5"]), `"ann" is listed twice`),
    ("lost.csv", list_of(["ann,60", "ANN,0"]), `"ann" is listed twice`),
    ("lost.csv", list_of(["ann,180", "bo,soon"]), "line 3"),
  )
  with_tool(() => {
    write_file(file, contents)
    run = run_command(grant_command)
    expect run.exit_code == 2 and run.stdout == ""
    expect run.stderr.contains(file) and run.stderr.contains(message)
    expect read_file("players/ann.json") == newcomer
  })
}

test "a mistaken command line never looks like success" with scenarios {
  command = each("grant players", "{grant_command} --dryrun", "recall players ../jan-7")
  with_tool(() => {
    expect_no_change(() => { expect run_command(command).exit_code == 2 })
  })
}

test "a reader that goes away doesn't stop the gifts" with scenarios {
  with_tool(() => {
    process = start_command(grant_command)
    process.close_output()
    expect process.wait_for_exit(1m) == 1
    expect_paid_once()
  })
}

test "a second run of a campaign gives way to the first" with scenarios {
  with_tool(() => while_playing("ann", () => {
    first = start_command("{grant_command} --wait 5s")
    _ = tasks.sleep(1s)
    second = run_command(grant_command)
    expect second.exit_code == 2 and second.stderr.contains("another run")
    expect first.wait_for_exit(1m) == 3
  }))
}

// A game that keeps a backup saves in two steps, and in between the player has no file.
fn begin_backup_save(name: Str) {
  main_host().run_function(() => io.rename("players/{name}.json", "players/{name}.old"))
}

fn finish_backup_save(name: Str) {
  main_host().run_function(() => {
    io.save("players/{name}.json", io.read("players/{name}.old"))
  })
}

test "a recall finds a player whose file is being replaced as it starts" with scenarios {
  with_tool(() => {
    expect run_command(grant_command).exit_code == 0
    begin_backup_save("ann")
    recalling = start_command(recall_command)
    _ = tasks.sleep(100ms)
    finish_backup_save("ann")
    expect recalling.wait_for_exit(1m) == 0
    expect potions("ann") == 10 and potions("bo") == 10
  })
}

// Both count ticks of 50ms. So a save takes under a second, and may begin before the recall does.
type SaveStart = Int where -18 <= it <= 24
type SaveLength = Int where 1 <= it <= 19

test "whenever the game saves, a recall names everyone that it leaves with the gift" (
  saves: [(SaveStart, SaveLength); 2],
  are_own_files_gone: Bool,
) with scenarios {
  paid = ["ann", "bo"]
  with_tool(() => {
    expect run_command(grant_command).exit_code == 0
    if are_own_files_gone { remove_own_files() }

    var started: scenarios.HostProcess? = none
    for tick in -18..=43 {
      for at, (start, length) in saves {
        if tick == start { begin_backup_save(paid[at]) }
        if tick == start + length { finish_backup_save(paid[at]) }
      }

      if tick == 0 { started = start_command(recall_command) }
      _ = tasks.sleep(50ms)
    }

    recalling = started else panic("the ticks include 0")
    code = recalling.wait_for_exit(1m)
    left = paid.filter(name => potions(name) != 10)
    expect left.all(name => recalling.stderr().contains("compensate: {name}: "))
    expect (code == 0) == left.is_empty()
  })
}

fn expect_all_or_nothing() {
  for (name, paid) in [("ann", 40), ("bo", 15)] {
    has_gift = saved(name).receipts.get("jan-7") is some(receipt) and not receipt.recalled
    expect potions(name) == if has_gift { paid } else { 10 }
  }
}

test "after a kill, a power cut or a failing disk, a second run pays the rest" with scenarios {
  with_tool(() => {
    first = simulate(() => run_command(grant_command))
    expect_all_or_nothing()
    if first.exit_code == 0 { expect_paid_once() }

    second = run_command(grant_command)
    expect second.exit_code == 0 and second.stdout == gift_table
    scenarios.power_loss()
    expect_paid_once()
  })
}

test "after a kill, a power cut or a failing disk, a second recall takes the rest" with scenarios {
  with_tool(() => {
    expect run_command(grant_command).exit_code == 0
    _ = simulate(() => run_command(recall_command))
    expect_all_or_nothing()

    expect run_command(recall_command).stdout == shortfall_header
    scenarios.power_loss()
    expect potions("ann") == 10 and potions("bo") == 10
    expect run_command(grant_command).exit_code == 2
  })
}

test "two campaigns at once both pay everyone" with scenarios {
  with_tool(() => {
    write_file("jan-8.json", terms.replace("jan-7", "jan-8"))
    during(grant_command, () => {
      expect run_command("grant players jan-8.json lost.csv").exit_code == 0
    })

    expect potions("ann") == 70 and potions("bo") == 20
  })
}

test "two runs of one campaign pay once, even if its lock file is deleted" with scenarios {
  with_tool(() => {
    during(grant_command, () => {
      // It has the first name until it's locked.
      for extension in ["new", "lock"] {
        main_host().run_function(() => io.remove("players/.compensate/jan-7.{extension}"))
      }

      expect run_command(grant_command).exit_code == 0
    })

    expect_paid_once()
  })
}

test "a recall during a grant leaves nobody with the gift" with scenarios {
  with_tool(() => {
    write_file(lock_file, "")  // An earlier run was killed as it began.
    during(grant_command, () => { expect run_command(recall_command).exit_code == 0 })
    expect potions("ann") == 10 and potions("bo") == 10
  })
}

test "after a kill, a power cut or a failing disk, a second amend does the rest" with scenarios {
  with_mistaken_grant(() => {
    first = simulate(() => run_command(amend_command))
    for name in ["ann", "bo", "cy"] {
      expect potions(name) == 10 + (saved(name).receipts.get("jan-7")?.due("potion") else 0)
    }

    if first.exit_code == 0 { expect all_potions() == [20, 30, 20] }

    expect_run(amend_command, 0, amended_table)
    scenarios.power_loss()
    expect all_potions() == [20, 30, 20]
  })
}

test "a recall during an amend leaves nobody with a gift or a top-up" with scenarios {
  with_mistaken_grant(() => {
    during(amend_command, () => { expect run_command(recall_command).exit_code == 0 })
    expect all_potions() == [10, 10, 10]
  })
}

test "two amends at once correct once, even if the lock file is deleted" with scenarios {
  with_mistaken_grant(() => {
    during(amend_command, () => {
      main_host().run_function(() => io.remove("players/.compensate/jan-7.lock"))
      expect run_command(amend_command).stdout == amended_table
    })

    expect all_potions() == [20, 30, 20]
  })
}

test "whenever the game saves a player, their namesake isn't paid in their place" (
  start: SaveStart,
  length: SaveLength,
  is_exact: Bool,
) with scenarios {
  with_players([("Ann", newcomer), ("ann", newcomer)], () => {
    write_list([if is_exact { "Ann,60" } else { "ANN,60" }])
    var started: scenarios.HostProcess? = none
    for tick in -18..=43 {
      if tick == start { begin_backup_save("Ann") }
      if tick == start + length { finish_backup_save("Ann") }
      if tick == 0 { started = start_command(grant_command) }
      _ = tasks.sleep(50ms)
    }

    granting = started else panic("the ticks include 0")
    code = granting.wait_for_exit(1m)
    expect read_file("players/ann.json") == newcomer
    expect (code, potions("Ann")) == if is_exact { (0, 20) } else { (1, 10) }
  })
}

type LockKind = flock | shared_flock | read_lock | write_lock

// Locks Ann's file as the README asks. Returns none if the tool has it.
fn open_locked(kind: LockKind) -> io.File? {
  (players, path) = (io.Folder.open_to_edit("players"), "ann.json")
  file = if kind is :write_lock { players.open_to_write(path) } else { players.open(path) }
  match kind {
    :flock | :shared_flock => file.lock(
      wait: 0s,
      shared: kind is :shared_flock,
    ) catch io.Error { reason: :busy, .. } {
      return none
    }
    :read_lock => if Disk.lock(file.handle, 5, 1, :shared) is not :done { return none }
    :write_lock => if Disk.lock(file.handle, 5, 1, :exclusive) is not :done { return none }
  }

  current = try players.stat(path)
  if current.is_same_file(file.stat()) { file } else { none }
}

// Sets things up so that the command changes Ann, and nobody else.
fn prepare_for(command: Str) {
  write_list(["ann,180"])
  if command != grant_command { expect run_command(grant_command).exit_code == 0 }
  if command == amend_command { write_list(["ann,60"]) }
}

test "whenever the game takes a lock of any kind, the file stays as it read it" with scenarios {
  kind = each(LockKind.all)
  (command, potions_after) = each((grant_command, 40), (amend_command, 20), (recall_command, 10))
  with_tool(() => {
    prepare_for(command)
    during(command, () => main_host().run_function(() => {
      file = open_locked(kind) else return
      contents = file.read_all()
      _ = tasks.sleep(6s)  // The tool goes on meanwhile.
      expect io.read("players/ann.json") == contents
    }))

    expect potions("ann") == potions_after
  })
}

// What a job that takes no lock may do to a player's file.
type Chore = rename_backup | copy_backup | delete | archive

fn Chore.do_to(self, path: Path, backup: Str) {
  match self {
    :rename_backup => io.save(path, backup)
    :copy_backup => {
      file = io.open_to_write(path)
      file.resize(0)
      file.add(backup)
    }
    :delete => io.remove(path)
    :archive => io.rename(path, "archived.json")
  }
}

test "whenever a job restores, deletes or archives a player, no command undoes it" with scenarios {
  chore = each(Chore.all)
  command = each(grant_command, amend_command, recall_command)
  with_tool(() => {
    prepare_for(command)
    backup = Player { ..saved("ann"), slots: 7 }.file_text()
    during(command, () => main_host().run_function(() => chore.do_to("players/ann.json", backup)))

    is_restored = chore is :rename_backup | :copy_backup
    if is_restored { expect saved("ann").slots == 7 }
    expect folder_listing() == "{if is_restored { "ann.json " } else { "" }}bo.json cy.json"
  })
}

test "the next run clears away the draft that a kill, a power cut or a failing disk left"
    with scenarios {
  with_tool(() => {
    _ = simulate(() => run_command(grant_command))
    expect run_command(grant_command).exit_code == 0
    expect folder_listing() == "ann.json bo.json cy.json"
  })
}

type Name = ann | bo | cy
type Id = a | b
type Lost = Int where 0 <= it <= 400
type Sips = Int where 1 <= it <= 20

// A run's `Name` is a player who's busy throughout. An amend first corrects some rows of the list.
type Action =
  | grant(Id, Name?)
  | amend(Id, Name?, Map<Name, Lost>)
  | recall(Id, Name?)
  | drink(Name, Sips)
  | spoil_progress(Id)

type Actions = List<Action> where it.size <= 12

// A plain model of the rules, for players who have one slot. It uses none of the tool's code.
data ModelGift {
  due: Int = 0,
  given: Int = 0,
  mailed: Int = 0,
  taken_back: Int = 0,
  in_letters: Int = 0,  // what remains there
  in_stack: Int = 0,
  is_recalled: Bool = false,
}

data ModelPlayer {
  lost: Int,
  carried: Int = 10,
  mailed: Int = 0,
  gifts: Map<Id, ModelGift> = Map(),
}

fn ModelPlayer.due(self) -> Int {
  if @lost >= 10 { min(50, @lost.ceil_div(6)) } else { 0 }
}

fn ModelPlayer.give(edit self, id: Id, count: Int) {
  mailed = max(@carried + count - 20, 0)
  @carried += count - mailed
  @mailed += mailed
  edit gift = @gifts.get_or_insert(id, ModelGift {})
  gift.given += count
  gift.mailed += mailed
  gift.in_letters += mailed
  gift.in_stack += count - mailed
}

fn ModelPlayer.take_back(edit self, id: Id, count: Int) {
  edit gift = @gifts[id]
  for _ in 0..count {
    if gift.in_letters > 0 {
      gift.in_letters -= 1
      @mailed -= 1
    } else if gift.in_stack > 0 {
      gift.in_stack -= 1
      @carried -= 1
    } else {
      break
    }

    gift.taken_back += 1
  }
}

fn ModelPlayer.settle(edit self, id: Id) {
  had = if @gifts.get(id) is some(gift) { gift.given - gift.taken_back } else { 0 }
  if had < @due() { @give(id, @due() - had) } else { @take_back(id, had - @due()) }
  @gifts[id].due = @due()
}

data Model { players: Map<Name, ModelPlayer>, begun: Set<Id> = Set(), recalled: Set<Id> = Set() }

// Returns the exit code and the table, as `Model.amend` and `Model.recall` do.
fn Model.grant(edit self, id: Id, busy: Name?) -> (Int, Text) {
  if @recalled.has(id) { return (2, "") }
  var code = 0, printed = Text(gift_header)
  for name in Name.all {
    edit one = @players[name]
    if one.due() == 0 { continue }
    if not one.gifts.has(id) {
      @begun.add(id)  // They're paid or left busy.
      if name != busy { one.settle(id) } else if code == 0 { code = 3 }
    }

    gift = one.gifts.get(id) else continue
    if gift.due == one.due() {
      printed.add("{name.name},potion,{gift.given},{gift.mailed}\n")
    } else {
      code = 1
    }
  }

  (code, printed)
}

fn Model.amend(edit self, id: Id, busy: Name?) -> (Int, Text) {
  if @recalled.has(id) or not @begun.has(id) { return (2, "") }
  var code = 0, printed = Text(due_header)
  for name in Name.all {
    edit one = @players[name]
    if (one.gifts.get(id)?.due else 0) != one.due() {
      if name == busy {
        code = 3
        continue
      }

      one.settle(id)
    }

    ModelGift { due, given, mailed, taken_back, .. } = one.gifts.get(id) else continue
    shortfall = given - taken_back - due
    printed.add("{name.name},potion,{due},{given},{mailed},{taken_back},{shortfall}\n")
  }

  (code, printed)
}

fn Model.recall(edit self, id: Id, busy: Name?) -> (Int, Text) {
  if not @begun.has(id) { return (2, "") }
  @recalled.add(id)
  var code = 0, printed = Text(shortfall_header)
  for name in Name.all {
    edit one = @players[name]
    gift = one.gifts.get(id) else continue
    if not gift.is_recalled {
      if name == busy {
        code = 3
        continue
      }

      one.take_back(id, gift.given)
      one.gifts[id].is_recalled = true
    }

    taken = one.gifts[id].taken_back
    if taken < gift.given {
      printed.add("{name.name},potion,{gift.given},{taken},{gift.given - taken}\n")
    }
  }

  (code, printed)
}

fn expect_as_model(command: Str, busy: Name?, expected: (Int, Text)) {
  name = busy else return expect_run(command, expected.0, expected.1)
  while_playing(name.name, () => expect_run(command, expected.0, expected.1))
}

// About a third of the rows are in capitals, which makes no difference to the model.
fn Model.write_list(self) {
  rows = [Name.cy, Name.ann, Name.bo].map(name => {
    lost = @players[name].lost
    "{if lost % 3 == 1 { name.name.upper_ascii() } else { Text(name.name) }},{lost}"
  })

  write_list(rows)
}

fn compare_with_model(lost: [Lost; 3], actions: [Action]) {
  for id in Id.all {
    write_file("{id.name}.json", terms.replace("jan-7", id.name))
  }

  var model = Model {
    players: Map.of(Name.all, name => (name, ModelPlayer { lost: lost[Int(name)] })),
  }

  model.write_list()
  for action in actions + [Action.recall(:a, none), Action.recall(:b, none)] {
    match action {
      :grant(id, busy) =>
        expect_as_model("grant players {id.name}.json lost.csv", busy, model.grant(id, busy))
      :amend(id, busy, corrections) => {
        for name, minutes in corrections { model.players[name].lost = minutes }
        model.write_list()
        expect_as_model("amend players {id.name}.json lost.csv", busy, model.amend(id, busy))
      }
      :recall(id, busy) => expect_as_model("recall players {id.name}", busy, model.recall(id, busy))
      :drink(name, sips) => {
        edit one = model.players[name]
        count = min(sips, one.carried)
        if count > 0 { drink(name.name, count) }
        one.carried -= count
        for _, edit gift in one.gifts { gift.in_stack = max(gift.in_stack - count, 0) }
      }
      :spoil_progress(id) => write_file("players/.compensate/{id.name}.progress", "cy\nann\nzed\n")
    }

    for name, one in model.players {
      found = saved(name.name)
      expect found.inventory.sum(stack => stack.count) == one.carried
      expect letters.total(found.mailbox, "potion") == one.mailed
    }
  }
}

test "the files, the tables and the exit codes agree with a plain model" (
  lost: [Lost; 3],
  actions: Actions,
) with scenarios {
  with_tool(() => compare_with_model(lost, actions))
}

type Rounds = List<(Name?, [Lost; 3], Name, Sips)> where it.size <= 4

test "they agree through a run of amends, each of which is repeated after some play" (
  lost: [Lost; 3],
  rounds: Rounds,
) with scenarios {
  var actions: List<Action> = [:grant(:a, none), :grant(:b, none)]
  for (busy, corrected, drinker, sips) in rounds {
    actions.push(:amend(:a, busy, Map.of(Name.all, name => (name, corrected[Int(name)]))))
    actions.append([:drink(drinker, sips), :spoil_progress(:a), :amend(:a, none, Map())])
  }

  with_tool(() => compare_with_model(lost, actions))
}
