// A dry run shows what the real one would do, and changes nothing.
import tasks
import server/scenarios { run_command, start_command }
import ./helpers {
  drink, expect_both_runs, expect_no_change, gift_header, gift_table, grant_command, recall_command,
  shortfall_header, while_writing, with_tool,
}

test "a dry run prints what the real one will, and changes no file" with scenarios {
  with_tool(() => {
    for (command, printed) in [
      (grant_command, gift_table),
      (recall_command, "{shortfall_header}bo,potion,5,2,3\n"),
    ] {
      expect_no_change(() => {
        expect run_command("{command} --dry-run").stderr.contains("2 would be")
      })

      expect_both_runs(command, 0, printed)
      drink("bo", 3)
    }
  })
}

test "a dry run puts off a player who's half written, as the real one does" with scenarios {
  with_tool(() => while_writing("ann", 0, () => {
    dry = run_command("{grant_command} --dry-run --wait 2s")
    expect dry.exit_code == 3 and dry.stderr.contains("ann: still busy")
    expect dry.stdout == "{gift_header}bo,potion,5,0\n"
  }))
}

test "a dry run waits for the game to finish writing" with scenarios {
  (command, printed) = each((grant_command, gift_table), (recall_command, shortfall_header))
  with_tool(() => {
    expect run_command(grant_command).exit_code == 0
    var started: scenarios.HostProcess? = none
    while_writing("ann", 9, () => {
      started = start_command("{command} --dry-run")
      _ = tasks.sleep(5s)
    })

    dry = started else panic("it was started")
    expect dry.wait_for_exit(1m) == 0 and dry.stdout() == printed
  })
}
