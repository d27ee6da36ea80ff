// A recalled campaign pays nobody more, even if the recall's mark is deleted.
import tasks
import server/scenarios { read_file, run_command, start_command }
import ./helpers {
  amend_command, away_line, empty_handed, expect_both_runs, expect_refused, grant_command,
  mark_file, newcomer, paid_player, potions, recall_command, remove_own_files, while_playing,
  while_writing, with_players, with_tool, write_list,
}

test "a recall stops a running grant, which can't be resumed" with scenarios {
  with_tool(() => {
    while_playing("ann", () => {
      granting = start_command("{grant_command} --wait 1h")
      _ = tasks.sleep(2s)
      expect run_command(recall_command).exit_code == 0
      expect granting.wait_for_exit(1s) == 2
    })

    again = run_command(grant_command)
    expect again.exit_code == 2 and again.stderr.contains("has been recalled")
    expect potions("ann") == 10 and potions("bo") == 10
  })
}

test "a recall stops a running amend, and names a player whom only that paid" with scenarios {
  with_tool(() => {
    expect run_command(grant_command).exit_code == 0
    write_list(["ann,60", "cy,60"])
    var started: scenarios.HostProcess? = none
    while_playing("ann", () => {
      started = start_command("{amend_command} --wait 1h")
      _ = tasks.sleep(2s)
      for command in [amend_command, grant_command] {
        second = run_command(command)
        expect second.exit_code == 2 and second.stderr.contains("another run")
      }

      scenarios.remove_file("players/cy.json")
      expect run_command("{recall_command} --wait 0s").stderr.contains(away_line("cy"))
    })

    amending = started else panic("it was started")
    expect amending.wait_for_exit(1s) == 2 and potions("ann") == 40
  })
}

test "a recalled receipt stops a grant, even if the tool's own files are gone" with scenarios {
  unpaid = each("ann", "bo")
  is_only_mark_gone = each(false, true)
  with_tool(() => {
    while_playing(unpaid, () => {
      expect run_command("{grant_command} --wait 0s").exit_code == 3
    })

    expect run_command(recall_command).exit_code == 0
    scenarios.remove_file(mark_file)
    if not is_only_mark_gone { remove_own_files() }

    again = run_command(grant_command)
    expect again.exit_code == 2 and again.stderr.contains("has been recalled")
    expect potions("ann") == 10 and potions("bo") == 10
  })
}

test "with the mark gone, an unfinished recall stops a grant at a recalled receipt" with scenarios {
  with_tool(() => {
    expect run_command(grant_command).exit_code == 0
    while_playing("ann", () => {
      expect run_command("{recall_command} --wait 0s").exit_code == 3
    })

    remove_own_files()
    write_list(["ann,180", "bo,30", "cy,60"])
    again = run_command(grant_command)
    expect again.exit_code == 2 and again.stderr.contains("has been recalled")
    expect read_file("players/cy.json") == newcomer
  })
}

test "with the mark gone, a recalled receipt anywhere on the list stops every gift" with scenarios {
  with_tool(() => {
    expect run_command(grant_command).exit_code == 0
    while_playing("ann", () => {
      expect run_command("{recall_command} --wait 0s").exit_code == 3
    })

    scenarios.remove_file(mark_file)
    write_list(["ann,180", "cy,60", "bo,30"])
    again = run_command(grant_command)
    expect again.exit_code == 2 and again.stderr.contains("has been recalled")
    expect read_file("players/cy.json") == newcomer
  })
}

test "a recalled receipt that couldn't be read at first stops a grant at its turn" with scenarios {
  with_tool(() => {
    expect run_command(grant_command).exit_code == 0
    expect run_command(recall_command).exit_code == 0
    scenarios.remove_file(mark_file)
    write_list(["ann,180"])
    var started: scenarios.HostProcess? = none
    while_writing("ann", 0, () => {
      started = start_command(grant_command)
      _ = tasks.sleep(2s)
    })

    granting = started else panic("it was started")
    expect granting.wait_for_exit(1m) == 2 and granting.stderr().contains("has been recalled")
  })
}

test "with the mark gone, any listed player's recalled receipt stops an amend" with scenarios {
  with_tool(() => {
    expect run_command(grant_command).exit_code == 0
    expect run_command(recall_command).exit_code == 0
    scenarios.remove_file(mark_file)
    write_list(["cy,60", "bo,0"])
    expect_refused(amend_command, "has been recalled")
  })
}

test "with the tool's files gone, a recalled receipt off the list stops an amend" with scenarios {
  with_tool(() => {
    expect run_command(grant_command).exit_code == 0
    while_playing("ann", () => {
      expect run_command("{recall_command} --wait 0s").exit_code == 3
    })

    remove_own_files()
    write_list(["cy,60"])
    expect_refused(amend_command, "has been recalled")
  })
}

test "with the tool's files gone, a refused grant doesn't hide a recall from an amend"
    with scenarios {
  recalled = paid_player(given: 10, taken_back: 10, is_recalled: true)
  with_players([("ann", recalled), ("bo", empty_handed)], () => {
    write_list(["ann,60"])
    expect_both_runs(grant_command, 2, "", ["recalled"])
    write_list(["bo,60"])
    expect_refused(amend_command, "recalled")
  })
}
