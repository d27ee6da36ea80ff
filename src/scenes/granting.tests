// A grant pays each eligible player once, and reports the others.
import server/scenarios { CommandResult, read_file, run_command, write_file }
import ./helpers {
  amend_command, due_header, expect_both_runs, expect_paid_once, gift_header, gift_table,
  grant_command, lines, newcomer, potions, terms, while_playing, with_players, with_tool,
  write_list,
}

test "eligible players are paid, and a second run pays nobody" with scenarios {
  with_tool(() => {
    expect run_command(grant_command) == CommandResult {
      stdout: gift_table,
      stderr: "compensate: 2 of 3 listed players eligible\ncompensate: 2 granted, 0 done earlier, 0 busy, 0 failed\n",
    }

    again = run_command(grant_command)
    expect again.exit_code == 0 and again.stdout == gift_table
    expect again.stderr.contains("0 granted, 2 done earlier")
    expect_paid_once()
  })
}

test "a player who's added to the list is paid, and nobody else again" with scenarios {
  with_tool(() => {
    write_list(["bo,30"])
    expect run_command(grant_command).exit_code == 0
    write_list(["bo,30", "ann,180"])
    run = run_command(grant_command)
    expect run.exit_code == 0 and run.stdout == gift_table
    expect_paid_once()
  })
}

test "a player who's restored from before the gift gets it again" with scenarios {
  with_tool(() => {
    expect run_command(grant_command).exit_code == 0
    write_file("players/ann.json", newcomer)
    expect run_command(grant_command).stderr.contains("1 granted, 1 done earlier")
    expect_paid_once()
  })
}

test "changed terms pay nobody twice, and are reported" with scenarios {
  with_tool(() => {
    expect run_command(grant_command).exit_code == 0
    write_file("jan-7.json", terms.replace(`"max": 50`, `"max": 25`))
    run = run_command(grant_command)
    expect run.exit_code == 1 and run.stderr.contains("ann: has had a different gift")
    expect_paid_once()
  })
}

test "a new stack limit changes nobody, and a new maximum fails only those whom it affects"
    with scenarios {
  two_items = `{"id": "jan-7", "minimum_minutes": 10, "rewards": {"potion": {"per_hour": 10, "max": 50, "stack_limit": 20}, "gem": {"per_hour": 1, "max": 3, "stack_limit": 99}}}`
  players = [
    ("ann", `{"slots": 2, "inventory": []}`),
    ("bo", `{"slots": 2, "inventory": []}`),
    ("cy", `{"slots": 1, "inventory": [{"item": "potion", "count": 15}]}`),
    ("di", `{"slots": 1, "inventory": [{"item": "potion", "count": 25}]}`),
  ]
  with_players(players, () => {
    write_file("jan-7.json", two_items)
    write_list(["di,600", "ann,9", "cy,61", "bo,10"])
    below_max = gift_header + lines(["bo,potion,2,0", "bo,gem,1,0", "cy,potion,11,6", "cy,gem,2,2"])
    granted = below_max + lines(["di,potion,50,50", "di,gem,3,3"])
    expect_both_runs(grant_command, 0, granted, ["3 of 4 listed"])

    write_file("jan-7.json", two_items.replace(`"stack_limit": 20`, `"stack_limit": 99`))
    dues = due_header + lines([
      "bo,potion,2,2,0,0,0", "bo,gem,1,1,0,0,0", "cy,potion,11,11,6,0,0", "cy,gem,2,2,2,0,0",
      "di,potion,50,50,50,0,0", "di,gem,3,3,3,0,0",
    ])
    expect_both_runs(amend_command, 0, dues, ["0 amended, 3 done earlier"])

    write_file("jan-7.json", two_items.replace(`"max": 50`, `"max": 40`))
    expect_both_runs(grant_command, 1, below_max, ["di: has had a different gift"])
  })
}

test "a busy player is put off, and paid by a later run" with scenarios {
  with_tool(() => {
    while_playing("ann", () => {
      run = run_command("{grant_command} --wait 3s")
      expect run.exit_code == 3 and run.stderr.contains("ann: still busy")
      expect potions("ann") == 10 and potions("bo") == 15
    })

    expect run_command(grant_command).exit_code == 0
    expect_paid_once()
  })
}

test "a missing or damaged file is reported, and stops nobody else" with scenarios {
  with_tool(() => {
    write_list(["zed,60", "ann,180", "bo,30"])
    write_file("players/ann.json", `{"slots": 1`)
    run = run_command(grant_command)
    expect run.exit_code == 1 and run.stderr.contains("1 granted, 0 done earlier, 0 busy, 2 failed")
    expect run.stderr.contains("compensate: zed: ") and run.stderr.contains("compensate: ann: ")
    expect read_file("players/zed.json") is none and read_file("players/ann.json") == `{"slots": 1`
    expect potions("bo") == 15
  })
}
