// Runs that overlap pay, correct or recall each player once.
import io
import tasks
import server/scenarios { main_host, run_command, start_command, write_file }
import ./helpers {
  all_potions, amend_command, amended_table, during, expect_paid_once, grant_command, lock_file,
  potions, recall_command, terms, while_playing, with_mistaken_grant, with_tool,
}

test "a second run of a campaign gives way to the first" with scenarios {
  with_tool(() => while_playing("ann", () => {
    first = start_command("{grant_command} --wait 5s")
    _ = tasks.sleep(1s)
    second = run_command(grant_command)
    expect second.exit_code == 2 and second.stderr.contains("another run")
    expect first.wait_for_exit(1m) == 3
  }))
}

test "two campaigns at once both pay everyone" with scenarios {
  with_tool(() => {
    write_file("jan-8.json", terms.replace("jan-7", "jan-8"))
    during(grant_command, () => {
      expect run_command("grant players jan-8.json lost.csv").exit_code == 0
    })

    expect potions("ann") == 70 and potions("bo") == 20
  })
}

test "two runs of one campaign pay once, even if its lock file is deleted" with scenarios {
  with_tool(() => {
    during(grant_command, () => {
      // It has the first name until it's locked.
      for extension in ["new", "lock"] {
        main_host().run_function(() => io.remove("players/.compensate/jan-7.{extension}"))
      }

      expect run_command(grant_command).exit_code == 0
    })

    expect_paid_once()
  })
}

test "two amends at once correct once, even if the lock file is deleted" with scenarios {
  with_mistaken_grant(() => {
    during(amend_command, () => {
      main_host().run_function(() => io.remove("players/.compensate/jan-7.lock"))
      expect run_command(amend_command).stdout == amended_table
    })

    expect all_potions() == [20, 30, 20]
  })
}

test "a recall during a grant leaves nobody with the gift" with scenarios {
  with_tool(() => {
    write_file(lock_file, "")  // An earlier run was killed as it began.
    during(grant_command, () => { expect run_command(recall_command).exit_code == 0 })
    expect potions("ann") == 10 and potions("bo") == 10
  })
}

test "a recall during an amend leaves nobody with a gift or a top-up" with scenarios {
  with_mistaken_grant(() => {
    during(amend_command, () => { expect run_command(recall_command).exit_code == 0 })
    expect all_potions() == [10, 10, 10]
  })
}
