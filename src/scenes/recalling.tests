// A recall takes back what remains of a gift, and reports the rest.
import server/scenarios { CommandResult, read_file, run_command, write_file }
import ./helpers {
  drink, expect_both_runs, from_campaign, grant_command, lot, newcomer, paid_player, potions,
  recall_command, remove_own_files, saved, shortfall_header, while_playing, with_players, with_tool,
}

test "a recall reports its shortfalls, and a second takes nothing more" with scenarios {
  with_tool(() => {
    expect run_command(grant_command).exit_code == 0
    drink("bo", 3)
    for counts in ["2 recalled, 0 done earlier", "0 recalled, 2 done earlier"] {
      expect run_command(recall_command) == CommandResult {
        stdout: "{shortfall_header}bo,potion,5,2,3\n",
        stderr: "compensate: {counts}, 0 busy, 0 failed\n",
      }

      expect potions("ann") == 10 and potions("bo") == 10
      expect read_file("players/cy.json") == newcomer
    }
  })
}

test "if a player's spent count has fallen, a recall takes only the letter" with scenarios {
  ed = paid_player(
    given: 30,
    mailed: 10,
    spent_before: 7,
    slots: 1,
    stacks: [lot(20)],
    mailbox: [lot(10, from_campaign)],
    spent: 2,
  )
  with_players([("ed", ed)], () => {
    expect_both_runs(recall_command, 0, "{shortfall_header}ed,potion,30,10,20\n", ["1 recalled"])
  })
}

test "what a player has used counts against each of two gifts" with scenarios {
  flo = paid_player(given: 10, ids: ["jan-8", "jan-9"], slots: 1, stacks: [lot(17)], spent: 3)
  shortfalls = "{shortfall_header}flo,potion,10,7,3\n"
  with_players([("flo", flo)], () => {
    for id in ["jan-8", "jan-9"] {
      expect_both_runs("recall players {id}", 0, shortfalls, ["1 recalled"])
    }
  })
}

test "a recall puts off a busy player, unless they never had the gift" with scenarios {
  with_tool(() => {
    expect run_command(grant_command).exit_code == 0
    while_playing("ann", () => {
      expect run_command("{recall_command} --wait 2s").exit_code == 3
      expect potions("ann") == 40 and potions("bo") == 10
    })

    while_playing("cy", () => { expect run_command(recall_command).exit_code == 0 })
    expect potions("ann") == 10
  })
}

test "a recall reports a damaged file, and takes that gift once it's mended" with scenarios {
  with_tool(() => {
    expect run_command(grant_command).exit_code == 0
    remove_own_files()
    mended = saved("ann")
    write_file("players/ann.json", `{"slots": 1`)
    run = run_command(recall_command)
    expect run.exit_code == 1 and run.stderr.contains("compensate: ann: ")
    expect read_file("players/ann.json") == `{"slots": 1` and potions("bo") == 10

    write_file("players/ann.json", mended.file_text())
    expect run_command(recall_command).exit_code == 0 and potions("ann") == 10
  })
}
