// The progress file never changes what a command does to a player.
import file_details
import server/scenarios { main_host, read_file, run_command, write_file }
import ./helpers {
  all_potions, amend_command, amended_table, drink, expect_paid_once, expect_run, gift_table,
  grant_command, newcomer, potions, progress_file, recall_command, shortfall_header, while_playing,
  with_mistaken_grant, with_tool,
}

type Mishap = deleted | lists_everyone | overwritten(List<u8>) | is_a_folder | links_to_a_player

fn Mishap.befall_progress(self) {
  scenarios.remove_file(progress_file)
  match self {
    :deleted => {}
    :lists_everyone => write_file(progress_file, "ann\nbo\ncy\n")
    :overwritten(contents) => write_file(progress_file, contents)
    :is_a_folder => write_file("{progress_file}/x", "")
    :links_to_a_player => main_host().run_function(() => {
      file_details.make_symlink("../cy.json", "players/.compensate/jan-7.progress")
    })
  }
}

test "everyone is paid once, whatever happens to the progress file" (mishap: Mishap)
    with scenarios {
  with_tool(() => {
    while_playing("ann", () => {
      expect run_command("{grant_command} --wait 0s").exit_code == 3
    })

    expect read_file(progress_file) == "bo\n"
    mishap.befall_progress()

    run = run_command(grant_command)
    expect run.exit_code == 0 and run.stdout == gift_table
    expect_paid_once()
  })
}

test "an amend resumes, whatever happens to the progress file" (mishap: Mishap) with scenarios {
  with_mistaken_grant(() => {
    while_playing("bo", () => {
      expect run_command("{amend_command} --wait 0s").exit_code == 3
    })

    drink("ann", 15)
    mishap.befall_progress()
    expect_run(amend_command, 0, amended_table)
    expect all_potions() == [5, 30, 20]
  })
}

test "a recall takes back the same, whatever happens to the progress file" (mishap: Mishap)
    with scenarios {
  with_tool(() => {
    expect run_command(grant_command).exit_code == 0
    drink("bo", 3)
    mishap.befall_progress()
    run = run_command(recall_command)
    expect run.exit_code == 0 and run.stdout == "{shortfall_header}bo,potion,5,2,3\n"
    expect run.stderr.ends_with("compensate: 2 recalled, 0 done earlier, 0 busy, 0 failed\n")
    expect potions("ann") == 10 and potions("bo") == 10
    expect read_file("players/cy.json") == newcomer
  })
}
