// A recall names each player who was paid, but has no file.
import tasks
import server/scenarios { CommandResult, run_command, start_command, write_file }
import ./helpers {
  away_line, expect_refused, gift_header, grant_command, lot, newcomer, paid_player, progress_file,
  recall_command, shortfall_header, while_playing, with_tool, write_list,
}

test "a recall's dry run names a paid player who has no file" with scenarios {
  with_tool(() => {
    write_file(progress_file, "ann\nwendell\n")
    write_file("players/ann.json", paid_player(given: 10, stacks: [lot(7)], spent: 3))
    expect run_command("{recall_command} --dry-run") == CommandResult {
      stdout: "{shortfall_header}ann,potion,10,7,3\n",
      stderr: away_line("wendell")
        + "compensate: 1 would be recalled, 0 done earlier, 0 busy, 0 failed\n",
    }
  })
}

test "a recall names a paid player who has no file, even after a shorter list" with scenarios {
  with_tool(() => {
    write_file(progress_file, "ann\nwendell\n")
    write_list(["ann,60"])
    write_file("players/ann.json", `{"slots": 2, "inventory": []}`)
    granted = run_command(grant_command)
    expect granted.exit_code == 0 and granted.stdout == "{gift_header}ann,potion,10,0\n"
    expect run_command(recall_command) == CommandResult {
      stdout: shortfall_header,
      stderr: away_line("wendell") + "compensate: 1 recalled, 0 done earlier, 0 busy, 0 failed\n",
    }
  })
}

table Guest | player: Str {
  plain     | "wendell"
  longer    | "wendell-2"
  accented  | "Åsa Lind"
  two_lines | "x\ny"
  with_cr   | "z\r"
}

type Lists = List<Set<Guest>> where 1 <= it.size <= 3

test "whatever lists were granted, a recall names just the paid who are away, in order" (
  lists: Lists,
  away: Set<Guest>,
) with scenarios {
  with_tool(() => {
    for guest in Guest.all { write_file("players/{guest.player}.json", newcomer) }
    for list in lists {
      rows = list.map(guest => "\"{guest.player}\",60")
      write_list(rows)
      expect run_command(grant_command).exit_code == 0
    }

    for guest in away { scenarios.remove_file("players/{guest.player}.json") }
    paid = Guest.all.filter(guest => lists.any(list => list.has(guest)))
    if paid.is_empty() { return expect_refused(recall_command, "no sign") }
    named = paid.filter(guest => away.has(guest)).map(guest => guest.player).sorted()
    for (option, verb) in [(" --dry-run", "would be recalled"), ("", "recalled")] {
      summary = "compensate: {paid.size - named.size} {verb}, 0 done earlier, 0 busy, 0 failed\n"
      expect run_command(recall_command + option) == CommandResult {
        stdout: shortfall_header,
        stderr: named.map(away_line).join("") + summary,
      }
    }
  })
}

test "no kill, power cut or failing disk makes a later grant forget who was paid" with scenarios {
  with_tool(() => {
    expect run_command(grant_command).exit_code == 0
    write_list(["cy,60"])
    _ = simulate(() => run_command(grant_command))
    scenarios.power_loss()
    scenarios.remove_file("players/ann.json")
    expect run_command(recall_command).stderr.contains(away_line("ann"))
  })
}

test "a recall names a player who was paid by the grant that it stops" with scenarios {
  with_tool(() => while_playing("ann", () => {
    granting = start_command("{grant_command} --wait 1h")
    _ = tasks.sleep(2s)
    scenarios.remove_file("players/bo.json")
    expect run_command(recall_command).stderr.contains(away_line("bo"))
    expect granting.wait_for_exit(1s) == 2
  }))
}

test "a recall that finds no other sign of its campaign still names who was paid" with scenarios {
  with_tool(() => {
    write_file(progress_file, "wendell\n")
    run = run_command(recall_command)
    expect run.exit_code == 2 and run.stderr.starts_with(away_line("wendell"))
  })
}
