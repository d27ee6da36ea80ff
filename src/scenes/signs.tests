// An amend or a recall needs a sign of its campaign, and a grant that came to nothing leaves none.
import io
import tasks
import server/scenarios { main_host, run_command, start_command, write_file }
import ./helpers {
  all_potions, amend_command, during, empty_handed, expect_both_runs, expect_refused, expect_run,
  gift_header, grant_command, mark_file, potions, recall_command, remove_own_files,
  shortfall_header, while_playing, with_players, with_tool, write_list,
}

test "a mistyped id is refused, but the receipts are enough for a real one" with scenarios {
  with_tool(() => {
    expect run_command(grant_command).exit_code == 0
    remove_own_files()
    mistyped = run_command("recall players jan-8")
    expect mistyped.exit_code == 2 and mistyped.stderr.contains("no sign of campaign")
    expect run_command(recall_command).exit_code == 0
    expect potions("ann") == 10 and potions("bo") == 10
  })
}

test "a grant that failed every row is no sign of its campaign" with scenarios {
  with_players([("zed", empty_handed)], () => {
    write_list(["ann,60", "bo,30"])
    expect_both_runs(grant_command, 1, gift_header, ["2 failed"])
    write_list(["zed,60"])
    expect_refused(amend_command, "no sign")
    expect_refused(recall_command, "no sign")
  })
}

test "a grant that's stopped partway leaves a sign only if it has paid someone" with scenarios {
  has_paid = each(false, true)
  with_tool(() => {
    write_list(if has_paid { ["ann,60", "bo,60"] } else { ["ann,60"] })
    while_playing("ann", () => {
      granting = start_command(grant_command)
      _ = tasks.sleep(1500ms)
      write_file(mark_file, "")
      expect granting.wait_for_exit(1m) == 2
    })

    scenarios.remove_file("players/bo.json")
    expect run_command(recall_command).exit_code == if has_paid { 0 } else { 2 }
  })
}

// What the campaign has done in this folder.
type Past = nothing | left_busy | paid | paid_and_archived | partly_recalled

fn Past.play(self) {
  if self is :nothing { return }
  if self is :left_busy {
    write_list(["ann,180"])
    return while_playing("ann", () => expect_run(grant_command, 3, gift_header))
  }

  expect run_command(grant_command).exit_code == 0
  if self is :partly_recalled {
    while_playing("ann", () => expect_run(recall_command, 3, shortfall_header))
  }

  if self is :paid_and_archived {
    for name in ["ann", "bo"] { scenarios.remove_file("players/{name}.json") }
  }
}

test "a grant that pays nobody and leaves nobody busy makes no difference to what follows"
    with scenarios {
  past = each(Past.all)
  lost_files = each("nothing", "jan-7.lock", "jan-7.recalled", "everything")
  row = each("", "nobody,60", "cy,0", "damaged,60", "ann,180", "ann,60", "bo,30")
  later = each(amend_command, recall_command)
  with_tool(() => {
    past.play()
    write_file("players/damaged.json", `{"slots": `)
    if lost_files == "everything" { remove_own_files() }
    if lost_files.starts_with("jan-7") {
      main_host().run_function(() => io.remove("players/.compensate/{lost_files}"))
    }

    write_list(["cy,60"])
    without_it = run_command("{later} --dry-run")
    write_list([row])
    if run_command(grant_command).stderr.contains(" 1 granted") { return }

    write_list(["cy,60"])
    expect_run(later, without_it.exit_code, without_it.stdout)
  })
}

test "a grant that pays nobody never lets an amend go ahead, whatever runs beside it"
    with scenarios {
  idle_grant = "grant players jan-7.json idle.csv"
  other = each(idle_grant, amend_command)
  with_tool(() => {
    write_list(["cy,0"], "idle.csv")
    during(idle_grant, () => { _ = run_command(other) })
    expect_refused(amend_command, "no sign")
    expect all_potions() == [10, 10, 10]
  })
}

// Starts a grant whose only player, Ann, is busy.
fn with_waiting_grant(scene: fn(scenarios.HostProcess)) {
  with_tool(() => {
    write_list(["ann,60"], "ann.csv")
    write_list(["bo,60"])
    while_playing("ann", () => {
      granting = start_command("grant players jan-7.json ann.csv")
      _ = tasks.sleep(1500ms)
      scene(granting)
    })
  })
}

test "an amend that starts during a grant pays nobody, if that grant then comes to nothing"
    with scenarios {
  with_waiting_grant(granting => {
    during(amend_command, () => scenarios.remove_file("players/ann.json"))
    expect granting.wait_for_exit(1m) == 1 and potions("bo") == 10
    expect_refused(amend_command, "no sign")
  })
}

test "a recall stops a grant that hasn't yet paid anyone, and can be repeated" with scenarios {
  with_waiting_grant(granting => {
    expect_run(recall_command, 0, shortfall_header)
    expect granting.wait_for_exit(1s) == 2
    expect_run(recall_command, 0, shortfall_header)
    expect_refused(grant_command, "has been recalled")
  })
}
