// A row means the player with its name, in any capitals, and never anyone else.
import file_details
import io
import system
import server/scenarios { main_host, read_file, run_command, write_file }
import ./helpers {
  amend_command, away_line, due_header, empty_handed, expect_both_runs, expect_paid_once,
  expect_refused, expect_run, gift_header, gift_table, grant_command, lines, newcomer, potions,
  recall_command, while_playing, with_players, with_tool, write_list,
}

const no_slots = `{"slots": 0, "inventory": []}`

test "a player who's listed in other capitals goes by their file's name" with scenarios {
  ann = `{"slots": 1, "inventory": [{"item": "potion", "count": 15}]}`
  with_players([("ann", ann), ("bo_2", `{"slots": 2, "inventory": []}`), ("Zed", no_slots)], () => {
    granted = gift_header + lines(["Zed,potion,20,20", "ann,potion,10,5", "bo_2,potion,5,0"])
    write_list(["BO_2,30", "Ann,60", "zed,120"])
    expect run_command("{grant_command} --dry-run").stderr.contains("3 would be granted")
    expect_both_runs(grant_command, 0, granted, ["3 granted"])

    write_list(["bo_2,30", "ANN,60", "ZED,120"])
    expect_both_runs(grant_command, 0, granted, ["3 done earlier"])

    write_list(["aNN,18", "Bo_2,0", "zeD,180"])
    amended = ["Zed,potion,30,30,30,0,0", "ann,potion,3,10,5,7,0", "bo_2,potion,0,5,0,5,0"]
    expect_both_runs(amend_command, 0, due_header + lines(amended), ["3 amended"])
    main_host().run_function(() => {
      expect io.list_names("players") == [".compensate", "Zed.json", "ann.json", "bo_2.json"]
    })

    expect_both_runs(grant_command, 0, gift_header + lines(["Zed,potion,30,30", "ann,potion,10,5"]))
    scenarios.remove_file("players/Zed.json")
    expect run_command(recall_command).stderr
      == away_line("Zed") + "compensate: 2 recalled, 0 done earlier, 0 busy, 0 failed\n"
  })
}

test "messages name a matched player by their file" with scenarios {
  with_tool(() => {
    write_list(["ANN,60", "BO,60"])
    write_file("players/bo.json", `{"slots": 1`)
    while_playing("ann", () => {
      run = run_command(grant_command)
      expect run.exit_code == 1 and run.stderr.contains("compensate: ann: still busy")
      expect run.stderr.contains("compensate: bo: ")
    })
  })
}

test "an exact name means that player, even if their file is damaged, busy or a link"
    with scenarios {
  with_players([("Flo", `{"slots": `), ("flo", empty_handed), ("gus", empty_handed)], () => {
    write_list(["Flo,60", "GUS,60"])
    granted = "{gift_header}gus,potion,10,0\n"
    expect_both_runs(grant_command, 1, granted, ["compensate: Flo: "])
    while_playing("Flo", () => expect_both_runs(grant_command, 3, granted, ["Flo: still busy"]))

    scenarios.remove_file("players/Flo.json")
    main_host().run_function(() => file_details.make_symlink("gone", "players/Flo.json"))
    expect_both_runs(grant_command, 1, granted, ["compensate: Flo: "])
    expect read_file("players/flo.json") == empty_handed
  })
}

test "a row that fits two players fails, unless a grant finds it ineligible" with scenarios {
  players = [
    ("cy", empty_handed),
    ("Cy", no_slots),
    ("di", empty_handed),
    ("Di", empty_handed),
    ("ed", empty_handed),
  ]
  ambiguous = "compensate: DI: fits more than one player"
  with_players(players, () => {
    write_list(["Cy,60", "DI,60", "ED,30"])
    granted = gift_header + lines(["Cy,potion,10,10", "ed,potion,5,0"])
    expect_both_runs(grant_command, 1, granted, [ambiguous, "3 of 3 listed", "1 failed"])

    write_list(["cy,30", "DI,5", "Cy,60", "Nobody,0"])
    more = gift_header + lines(["Cy,potion,10,10", "cy,potion,5,0"])
    expect_both_runs(grant_command, 0, more, ["2 of 4 listed", "1 granted"])

    dues = due_header + lines(["Cy,potion,10,10,10,0,0", "cy,potion,5,5,0,0,0"])
    expect_both_runs(amend_command, 1, dues, [ambiguous, "compensate: Nobody: ", "2 failed"])
    for name in ["di", "Di"] { expect read_file("players/{name}.json") == empty_handed }
  })
}

test "a name that differs in more than A to Z's capitals is missing" with scenarios {
  with_players([("éva", empty_handed), ("Zoë", empty_handed), ("rené", empty_handed)], () => {
    write_list(["ÉVA,60", "zoë,60", "RENé,30"])
    granted = gift_header + lines(["Zoë,potion,10,0", "rené,potion,5,0"])
    expect_both_runs(grant_command, 1, granted, ["compensate: ÉVA: ", "no such file", "1 failed"])
  })
}

test "two rows that mean one player stop the run before anything is changed" with scenarios {
  (first, second) = each(("ann,60", "ANN,60"), ("Ann,60", "ann,0"), ("Ann,0", "ANN,5"))
  with_tool(() => {
    write_list(["bo,60", first, second])
    expect_refused(grant_command, `"lost.csv": "ann" is listed twice`)
    write_list(["ann,180"])
    expect run_command(grant_command).exit_code == 0
    write_list(["bo,60", first, second])
    expect_refused(amend_command, `"lost.csv": "ann" is listed twice`)
  })
}

test "only a list with an inexact name waits for the folder's listings" with scenarios {
  (row, is_exact) = each(("ann,60", true), ("Ann,60", false))
  with_tool(() => {
    write_list([row])
    for command in [grant_command, amend_command] {
      began = Clock.monotonic()
      expect run_command(command).exit_code == 0
      expect (Clock.monotonic() - began < 1s) == is_exact
    }
  })
}

test "a run says so before it pays a row's namesake" with scenarios {
  with_players([("Ann", empty_handed), ("ann", empty_handed), ("bo", empty_handed)], () => {
    write_list(["Ann,60", "bo,30"])
    first = run_command(grant_command)
    expect first.exit_code == 0 and not first.stderr.contains("taken to mean")

    scenarios.remove_file("players/Ann.json")
    granted = gift_header + lines(["ann,potion,10,0", "bo,potion,5,0"])
    expect_both_runs(grant_command, 0, granted, ["compensate: Ann: taken to mean ann\n"])
  })
}

// The players are Zed, ann, bo, cy and Cy. `means` is for a row that's matched in other capitals.
table Typed | row: Str    | means: Str? {
  zed       | "zed,60"    | "Zed"
  ann       | "ANN,0"     | "ann"
  bo        | "Bo,30"     | "bo"
  exact     | "cy,60"     | none
  ambiguous | "CY,60"     | none
  unknown   | "Nobody,60" | none
}

test "each row that's matched in other capitals is named first, in the list's order" (
  rows: Set<Typed>,
) with scenarios {
  notices = rows.keys().filter_map(typed => {
    typed.means.map(name => "compensate: {typed.row.cut(',').0}: taken to mean {name}\n")
  })

  with_tool(() => {
    for name in ["Zed", "Cy"] { write_file("players/{name}.json", newcomer) }
    expect run_command(grant_command).exit_code == 0
    write_list(rows.map(typed => typed.row))
    for command in [grant_command, amend_command] {
      for option in [" --dry-run", ""] {
        messages = run_command("{command}{option}").stderr
        expect messages.starts_with(notices.join(""))
        expect messages.count("taken to mean") == notices.size
      }
    }
  })
}

test "however early a run is killed, it has named a namesake whom it paid" with scenarios {
  with_tool(() => {
    write_list(["Ann,60"])
    run = simulate(() => run_command(grant_command))
    expect potions("ann") == 10 or run.stderr.contains("compensate: Ann: taken to mean ann\n")
  })
}

test "no kill, power cut or failing disk pays a namesake, or anyone twice" with scenarios {
  with_tool(() => {
    write_file("players/Ann.json", newcomer)
    write_list(["ann,180", "BO,30"])
    _ = simulate(() => run_command(grant_command))
    write_list(["ann,180", "Bo,30"])
    expect_run(grant_command, 0, gift_table)
    expect_paid_once()
    expect read_file("players/Ann.json") == newcomer
  })
}

test "a name that no player could have stops nobody else" with scenarios {
  with_players(
    [("ann", `{"slots": 2, "inventory": []}`), (".x", empty_handed), ("old/bo", empty_handed)],
    () => {
      write_file("cy.json", empty_handed)
      write_list(["AC/DC,0", "ann,60", ".x,5"])
      expect_both_runs(grant_command, 0, "{gift_header}ann,potion,10,0\n", ["0 failed"])

      write_list(["../cy,60", "old/bo,60", "ann,120", ".x,60", "AC/DC,0"])
      expect_both_runs(amend_command, 1, "{due_header}ann,potion,20,20,0,0,0\n", ["4 failed"])
      for path in ["cy.json", "players/.x.json", "players/old/bo.json"] {
        expect read_file(path) == empty_handed
      }
    },
  )
}

// Pieces of what people type. The last three are how Stet would spell a dot, a slash and a NUL that
// weren't valid in a file's name.
table Key | text: Str {
  dot     | "."
  dots    | ".."
  slash   | "/"
  nul     | "\u{0}"
  space   | " "
  x       | "x"
  upper_x | "X"
  players | "players"
  odd_dot | "\u{10fe2e}"
  odd_bar | "\u{10fe2f}"
  odd_nul | "\u{10fe00}"
}

type Keys = List<Key> where 1 <= it.size <= 5

test "whatever was typed, a row that fits nobody touches no file, and stops nobody else" (
  keys: Keys,
  is_eligible: Bool,
) with scenarios {
  name = keys.map(key => key.text).join("")

  // A run that read one of these would stop, since its receipt is recalled.
  decoys = ["x.json", "players/.x.json", "players/..json", "players/x/x.json", "players/x/.json"]
  decoy = `{"slots": 1, "inventory": [], "receipts": {"jan-7": {"items": {}, "recalled": true}}}`
  with_tool(() => {
    for path in decoys { write_file(path, decoy) }
    named = "compensate: {system.unquoted_line(name)}: "
    row = "{name},{if is_eligible { 60 } else { 0 }}"
    write_list([row, "bo,30"])
    granted = "{gift_header}bo,potion,5,0\n"
    if is_eligible {
      expect_both_runs(grant_command, 1, granted, [named, "1 failed"])
    } else {
      expect_both_runs(grant_command, 0, granted, ["0 failed"])
    }

    write_list([row, "bo,60"])
    expect_both_runs(amend_command, 1, "{due_header}bo,potion,10,10,0,0,0\n", [named, "1 failed"])
    expect decoys.all(path => read_file(path) == decoy)
  })
}
