// An amend brings each listed player to their corrected dues.
import server/scenarios { CommandResult, read_file, run_command, write_file }
import ./helpers {
  amend_command, due_header, expect_both_runs, expect_no_change, expect_refused, expect_run,
  from_campaign, gift_header, grant_command, lines, lot, paid_player, progress_file, recall_command,
  shortfall_header, with_players, with_tool, write_list,
}

test "an overpaid campaign is amended down and up, granted again and recalled" with scenarios {
  letter = lot(60, from_campaign)
  full = lot(20)
  ann = paid_player(given: 100, mailed: 60, stacks: [full, full], mailbox: [letter])
  bo = paid_player(given: 100, own_before: 50, slots: 8, stacks: [full], spent: 130)
  cy = paid_player(given: 100, slots: 5, stacks: [full, full, full, lot(10)], spent: 30)
  di = paid_player(given: 100, slots: 5, stacks: [full, full, full, full, lot(16)], spent: 4)
  (ed, flo) = (`{"slots": 0, "inventory": []}`, `{"slots": 2, "inventory": []}`)
  with_players([("ann", ann), ("bo", bo), ("cy", cy), ("di", di), ("ed", ed), ("flo", flo)], () => {
    write_list(["ed,30", "ann,60", "bo,60", "cy,0", "flo,5"])
    untouched = ["players/di.json", "players/flo.json"].map(path => read_file(path))
    lowered = due_header + lines([
      "ann,potion,10,100,60,90,0", "bo,potion,10,100,0,0,90", "cy,potion,0,100,0,70,30",
      "ed,potion,5,5,5,0,0",
    ])
    expect run_command(amend_command) == CommandResult {
      stdout: lowered,
      stderr: lines([
        "compensate: 3 of 5 listed players eligible",
        "compensate: 4 amended, 0 done earlier, 0 busy, 0 failed",
      ]),
    }

    write_file(progress_file, "flo\nnobody\n")
    again = run_command(amend_command)
    expect again.exit_code == 0 and again.stdout == lowered
    expect again.stderr.contains("0 amended, 4 done earlier")

    write_file(
      "jan-7.json",
      `{"id": "jan-7", "minimum_minutes": 10, "rewards": {"potion": {"per_hour": 120, "max": 500, "stack_limit": 20}, "gem": {"per_hour": 1, "max": 3, "stack_limit": 99}}}`,
    )
    raised = due_header + lines([
      "ann,potion,120,210,140,90,0", "ann,gem,1,1,1,0,0", "bo,potion,120,120,0,0,0",
      "bo,gem,1,1,0,0,0", "cy,potion,0,100,0,70,30", "ed,potion,60,60,60,0,0", "ed,gem,1,1,1,0,0",
    ])
    expect_run(amend_command, 0, raised)

    granted = gift_header + lines([
      "ann,potion,210,140", "ann,gem,1,1", "bo,potion,120,0", "bo,gem,1,0", "ed,potion,60,60",
      "ed,gem,1,1",
    ])
    expect_run(grant_command, 0, granted)
    expect ["players/di.json", "players/flo.json"].map(path => read_file(path)) == untouched

    shortfalls = ["bo,potion,120,20,100", "cy,potion,100,70,30", "di,potion,100,96,4"]
    expect_run(recall_command, 0, shortfall_header + lines(shortfalls))
    expect_refused(amend_command, "has been recalled")
  })
}

test "an amend swaps a wrong item, fails a missing player and refuses a mistyped id"
    with scenarios {
  elixirs = `{"id": "jan-7", "minimum_minutes": 10, "rewards": {"elixir": {"per_hour": 4, "max": 40, "stack_limit": 5}}}`
  message = Text(`{"text": "Raid at nine?"}`)
  gus = paid_player(given: 10, stacks: [lot(3, `"quality": "rare"`), lot(10)], mailbox: [message])
  hal = paid_player(given: 10, stacks: [lot(4, `"enchant": "fire"`), lot(6)])
  with_tool(() => {
    write_file("jan-7.json", elixirs)
    write_file("typo.json", elixirs.replace("jan-7", "jan7"))
    write_list(["gus,60", "hal,180", "wendell,0"])
    write_file("players/gus.json", gus)
    write_file("players/hal.json", hal)
    dues = due_header + lines([
      "gus,potion,0,10,0,10,0", "gus,elixir,4,4,0,0,0", "hal,potion,0,10,0,6,4",
      "hal,elixir,12,12,7,0,0",
    ])
    expect_no_change(() => {
      dry = run_command("{amend_command} --dry-run")
      expect dry.stderr.contains("2 would be amended, 0 done earlier, 0 busy, 1 failed")
    })

    expect_refused("amend players typo.json lost.csv", "no sign of campaign jan7")
    expect_both_runs(amend_command, 1, dues, ["compensate: wendell: "])
  })
}

test "an amend fails a damaged player, even one who's due nothing" with scenarios {
  with_tool(() => {
    expect run_command(grant_command).exit_code == 0
    write_file("players/cy.json", `{"slots": 1`)
    run = run_command(amend_command)
    expect run.exit_code == 1 and run.stderr.contains("compensate: cy: ")
  })
}
