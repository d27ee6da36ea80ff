// No command undoes what the game or another job does to a player's file, or misses a player who's
// being saved.
import io
import system { Disk }
import tasks
import server/scenarios { main_host, read_file, run_command, start_command }
import ../player { Player }
import ./helpers {
  amend_command, during, expect_paid_once, folder_listing, grant_command, newcomer, potions,
  recall_command, remove_own_files, saved, with_players, with_tool, write_list,
}

// Sets things up so that the command changes Ann, and nobody else.
fn prepare_for(command: Str) {
  write_list(["ann,180"])
  if command != grant_command { expect run_command(grant_command).exit_code == 0 }
  if command == amend_command { write_list(["ann,60"]) }
}

test "a game that saves under a read lock doesn't erase the gift" with scenarios {
  with_tool(() => {
    main_host().run_function(() => {
      file = io.open("players/ann.json")
      expect Disk.lock(file.handle, 0, 1 << 61, :shared) is :done
      contents = file.read_all()
      run = run_command("{grant_command} --wait 0s")
      io.save("players/ann.json", contents)
      expect run.exit_code == 3 and run.stderr.contains("ann: still busy")
    })

    expect run_command(grant_command).exit_code == 0
    expect_paid_once()
  })
}

type LockKind = flock | shared_flock | read_lock | write_lock

// Locks Ann's file as the README asks. Returns none if the tool has it.
fn open_locked(kind: LockKind) -> io.File? {
  (players, path) = (io.Folder.open_to_edit("players"), "ann.json")
  file = if kind is :write_lock { players.open_to_write(path) } else { players.open(path) }
  match kind {
    :flock | :shared_flock => file.lock(
      wait: 0s,
      shared: kind is :shared_flock,
    ) catch io.Error { reason: :busy, .. } {
      return none
    }
    :read_lock => if Disk.lock(file.handle, 5, 1, :shared) is not :done { return none }
    :write_lock => if Disk.lock(file.handle, 5, 1, :exclusive) is not :done { return none }
  }

  current = try players.stat(path)
  if current.is_same_file(file.stat()) { file } else { none }
}

test "whenever the game takes a lock of any kind, the file stays as it read it" with scenarios {
  kind = each(LockKind.all)
  (command, potions_after) = each((grant_command, 40), (amend_command, 20), (recall_command, 10))
  with_tool(() => {
    prepare_for(command)
    during(command, () => main_host().run_function(() => {
      file = open_locked(kind) else return
      contents = file.read_all()
      _ = tasks.sleep(6s)  // The tool goes on meanwhile.
      expect io.read("players/ann.json") == contents
    }))

    expect potions("ann") == potions_after
  })
}

// What a job that takes no lock may do to a player's file.
type Chore = rename_backup | copy_backup | delete | archive

fn Chore.do_to(self, path: Path, backup: Str) {
  match self {
    :rename_backup => io.save(path, backup)
    :copy_backup => {
      file = io.open_to_write(path)
      file.resize(0)
      file.add(backup)
    }
    :delete => io.remove(path)
    :archive => io.rename(path, "archived.json")
  }
}

test "whenever a job restores, deletes or archives a player, no command undoes it" with scenarios {
  chore = each(Chore.all)
  command = each(grant_command, amend_command, recall_command)
  with_tool(() => {
    prepare_for(command)
    backup = Player { ..saved("ann"), slots: 7 }.file_text()
    during(command, () => main_host().run_function(() => chore.do_to("players/ann.json", backup)))

    is_restored = chore is :rename_backup | :copy_backup
    if is_restored { expect saved("ann").slots == 7 }
    expect folder_listing() == "{if is_restored { "ann.json " } else { "" }}bo.json cy.json"
  })
}

// A game that keeps a backup saves in two steps, and in between the player has no file.
fn begin_backup_save(name: Str) {
  main_host().run_function(() => io.rename("players/{name}.json", "players/{name}.old"))
}

fn finish_backup_save(name: Str) {
  main_host().run_function(() => {
    io.save("players/{name}.json", io.read("players/{name}.old"))
  })
}

test "a recall finds a player whose file is being replaced as it starts" with scenarios {
  with_tool(() => {
    expect run_command(grant_command).exit_code == 0
    begin_backup_save("ann")
    recalling = start_command(recall_command)
    _ = tasks.sleep(100ms)
    finish_backup_save("ann")
    expect recalling.wait_for_exit(1m) == 0
    expect potions("ann") == 10 and potions("bo") == 10
  })
}

// Both count ticks of 50ms. So a save takes under a second, and may begin before the recall does.
type SaveStart = Int where -18 <= it <= 24
type SaveLength = Int where 1 <= it <= 19

test "whenever the game saves, a recall names everyone that it leaves with the gift" (
  saves: [(SaveStart, SaveLength); 2],
  are_own_files_gone: Bool,
) with scenarios {
  paid = ["ann", "bo"]
  with_tool(() => {
    expect run_command(grant_command).exit_code == 0
    if are_own_files_gone { remove_own_files() }

    var started: scenarios.HostProcess? = none
    for tick in -18..=43 {
      for at, (start, length) in saves {
        if tick == start { begin_backup_save(paid[at]) }
        if tick == start + length { finish_backup_save(paid[at]) }
      }

      if tick == 0 { started = start_command(recall_command) }
      _ = tasks.sleep(50ms)
    }

    recalling = started else panic("the ticks include 0")
    code = recalling.wait_for_exit(1m)
    left = paid.filter(name => potions(name) != 10)
    expect left.all(name => recalling.stderr().contains("compensate: {name}: "))
    expect (code == 0) == left.is_empty()
  })
}

test "whenever the game saves a player, their namesake isn't paid in their place" (
  start: SaveStart,
  length: SaveLength,
  is_exact: Bool,
) with scenarios {
  with_players([("Ann", newcomer), ("ann", newcomer)], () => {
    write_list([if is_exact { "Ann,60" } else { "ANN,60" }])
    var started: scenarios.HostProcess? = none
    for tick in -18..=43 {
      if tick == start { begin_backup_save("Ann") }
      if tick == start + length { finish_backup_save("Ann") }
      if tick == 0 { started = start_command(grant_command) }
      _ = tasks.sleep(50ms)
    }

    granting = started else panic("the ticks include 0")
    code = granting.wait_for_exit(1m)
    expect read_file("players/ann.json") == newcomer
    expect (code, potions("Ann")) == if is_exact { (0, 20) } else { (1, 10) }
  })
}
