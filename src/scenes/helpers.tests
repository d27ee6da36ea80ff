// The tests in this folder run the real main on a simulated machine. Each file has the tests of one
// rule, and this one has what they share.
import io
import sim
import system
import server/scenarios { main_host, read_file, run_command, write_file }
import ../letters
import ../main
import ../player { Player }
import ../stacks

pub const grant_command = "grant players jan-7.json lost.csv"
pub const amend_command = "amend players jan-7.json lost.csv"
pub const recall_command = "recall players jan-7"

pub const gift_header = "player,item,given,mailed\n"
pub const due_header = "player,item,due,given,mailed,taken_back,shortfall\n"
pub const shortfall_header = "player,item,given,taken_back,shortfall\n"

pub fn lines(rows: [Str]) -> Text { rows.map(row => "{row}\n").join("") }

pub fn list_of(rows: [Str]) -> Text { "player,lost_minutes\n" + lines(rows) }

pub fn write_list(rows: [Str], path: Str = "lost.csv") { write_file(path, list_of(rows)) }

pub const terms = `{"id": "jan-7", "minimum_minutes": 10, "rewards": {"potion": {"per_hour": 10, "max": 50, "stack_limit": 20}}}`
pub const newcomer = `{"slots": 1, "inventory": [{"item": "potion", "count": 10}]}`
pub const empty_handed = `{"slots": 1, "inventory": []}`

// A stack or a letter, as JSON. `field` is any that it has besides its item and count.
pub fn lot(count: Int, field: Str = "", item: Str = "potion") -> Text {
  "\{\"item\": \"{item}\", \"count\": {count}{if field == "" { "" } else { ", {field}" }}}"
}

pub const from_campaign = `"campaign": "jan-7"`

// The file of a player who was given one item, by each of these campaigns. It's written by hand, so
// that these tests also show that an earlier build's files still open.
pub fn paid_player(
  given: Int,
  mailed: Int = 0,
  own_before: Int = 0,
  spent_before: Int = 0,
  taken_back: Int = 0,
  is_recalled: Bool = false,
  item: Str = "potion",
  ids: [Str] = ["jan-7"],
  slots: Int = 2,
  stacks: [Text] = [],
  mailbox: [Text] = [],
  spent: Int? = none,
) -> Text {
  entry = """
    \{"given": {given}, "mailed": {mailed}, "own_before": {own_before},
     "spent_before": {spent_before}, "taken_back": {taken_back}}
    """
  receipt = "\{\"items\": \{\"{item}\": {entry}}, \"recalled\": {is_recalled}}"
  var fields = "\"slots\": {slots}, \"inventory\": [{stacks.join(", ")}]"
  if not mailbox.is_empty() { fields.add(", \"mailbox\": [{mailbox.join(", ")}]") }
  if spent is some(count) { fields.add(", \"spent\": \{\"{item}\": {count}}") }
  receipts = ids.map(id => "\"{id}\": {receipt}")
  "\{{fields}, \"receipts\": \{{receipts.join(", ")}}}"
}

// Starts with three newcomers. Ann is due 30 potions and Bo is due 5, but Cy isn't eligible.
pub fn with_tool(scene: fn()) {
  list = list_of(["ann,180", "bo,30", "cy,9"])
  files: [(Str, [u8])] = [
    ("jan-7.json", terms),
    ("lost.csv", list),
    ("players/ann.json", newcomer),
    ("players/bo.json", newcomer),
    ("players/cy.json", newcomer),
  ]
  main.with_machine(files, scene)
}

pub const gift_table = "{gift_header}ann,potion,30,20\nbo,potion,5,0\n"

// Starts with just these players, each by name and contents.
pub fn with_players(players: [(Str, Str)], scene: fn()) {
  with_tool(() => {
    main_host().run_function(() => io.remove_tree("players"))
    for (name, contents) in players { write_file("players/{name}.json", contents) }
    scene()
  })
}

// The list is corrected after the grant. Ann goes down from 30 to 10, Bo up from 5 to 20, and Cy
// gets his first 10.
pub fn with_mistaken_grant(scene: fn()) {
  with_tool(() => {
    expect run_command(grant_command).exit_code == 0
    write_list(["ann,60", "bo,120", "cy,60"])
    scene()
  })
}

pub const amended_table = due_header
  + lines(["ann,potion,10,30,20,20,0", "bo,potion,20,20,10,0,0", "cy,potion,10,10,0,0,0"])

pub fn saved(name: Str) -> Player {
  player.parse(read_file("players/{name}.json") else panic("{name} has a file"))
}

pub fn potions(name: Str) -> Int {
  found = saved(name)
  carried = found.inventory.sum(stack => if stack.item == "potion" { stack.count } else { 0 })
  carried + letters.total(found.mailbox, "potion")
}

pub fn all_potions() -> [Int; 3] { [potions("ann"), potions("bo"), potions("cy")] }

pub fn expect_paid_once() {
  expect potions("ann") == 40 and potions("bo") == 15
  expect read_file("players/cy.json") == newcomer
}

// For a while, the fake disk keeps a file that was removed while it was open, under a NUL.
fn every_file() -> Map<Text, List<u8>> {
  var files = main_host().edit_disk(disk => copy disk.files)
  files.retain((path, _) => not path.has(0))
  files
}

pub fn expect_no_change(scene: fn()) {
  before = every_file()
  scene()
  expect every_file() == before
}

// Runs the command once, with no wait for busy players. A dry run's summary is read as a real
// one's.
pub fn expect_run(command: Str, exit_code: Int, printed: Str, messages: [Str] = []) {
  run = run_command("{command} --wait 0s")
  expect (run.exit_code, run.stdout) == (exit_code, printed)
  for message in messages { expect run.stderr.replace("would be ", "").contains(message) }
}

// The same, after a dry run that ends the same way and changes no file.
pub fn expect_both_runs(command: Str, exit_code: Int, printed: Str, messages: [Str] = []) {
  expect_no_change(() => expect_run("{command} --dry-run", exit_code, printed, messages))
  expect_run(command, exit_code, printed, messages)
}

// Both runs stop, and neither changes a file.
pub fn expect_refused(command: Str, reason: Str) {
  expect_no_change(() => expect_both_runs(command, 2, "", [reason]))
}

pub fn away_line(name: Str) -> Text {
  "compensate: {system.unquoted_line(name)}: was paid, but has no file\n"
}

pub const progress_file = "players/.compensate/jan-7.progress"
pub const lock_file = "players/.compensate/jan-7.lock"
pub const mark_file = "players/.compensate/jan-7.recalled"

pub fn remove_own_files() {
  main_host().run_function(() => io.remove_tree("players/.compensate"))
}

pub fn folder_listing() -> Text {
  names = main_host().run_function(() => io.list_names("players"))
  names.filter(name => name != ".compensate").join(" ")
}

pub fn drink(name: Str, count: stacks.Count) {
  var playing = saved(name)
  playing.inventory[0].count -= count
  playing.spent.get_or_insert("potion", 0) += count
  write_file("players/{name}.json", playing.file_text())
}

// Holds a player's lock meanwhile, as the game does.
pub fn while_playing(name: Str, f: fn()) {
  main_host().run_function(() => {
    lock = io.lock("players/{name}.json")
    f()
    _ = take lock
  })
}

// The game has locked the player's file, and has written only its first bytes so far.
pub fn while_writing(name: Str, size: Size, f: fn()) {
  main_host().run_function(() => {
    file = io.open_to_write("players/{name}.json")
    file.lock()
    contents = file.read_all()
    file.resize(size)
    f()
    file.write_at(0, contents)
  })
}

// Counts the command's file operations in a run of the test that's then thrown away.
fn count_file_operations(command: Str) -> Int {
  counted = sim.in_own_run(() => {
    before = sim.file_operations()
    _ = run_command(command)
    "{sim.file_operations() - before}".into_bytes()
  })

  counted.to_int() else panic("it's a number")
}

// Runs the rest of the test once for each of the command's file operations, with the command paused
// there for up to 3s while `other` is called. The last time, `other` comes after the command.
pub fn during(command: Str, other: concurrent fn()) {
  count = count_file_operations(command)
  operation = each(1..=count + 1)
  (_, interruption) =
    sim.pause_at_file_operation(operation, 3s, () => run_command(command), _ => other())
  expect (interruption is none) == (operation > count)  // So no operation was left out.
  if interruption is none { other() }
}
