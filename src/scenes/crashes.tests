// After a kill, a power cut or a failing disk, running a command again finishes it.
import server/scenarios { run_command }
import ./helpers {
  all_potions, amend_command, amended_table, expect_paid_once, expect_run, folder_listing,
  gift_table, grant_command, potions, recall_command, saved, shortfall_header, with_mistaken_grant,
  with_tool,
}

fn expect_all_or_nothing() {
  for (name, paid) in [("ann", 40), ("bo", 15)] {
    has_gift = saved(name).receipts.get("jan-7") is some(receipt) and not receipt.recalled
    expect potions(name) == if has_gift { paid } else { 10 }
  }
}

test "after a kill, a power cut or a failing disk, a second run pays the rest" with scenarios {
  with_tool(() => {
    first = simulate(() => run_command(grant_command))
    expect_all_or_nothing()
    if first.exit_code == 0 { expect_paid_once() }

    second = run_command(grant_command)
    expect second.exit_code == 0 and second.stdout == gift_table
    scenarios.power_loss()
    expect_paid_once()
  })
}

test "after a kill, a power cut or a failing disk, a second amend does the rest" with scenarios {
  with_mistaken_grant(() => {
    first = simulate(() => run_command(amend_command))
    for name in ["ann", "bo", "cy"] {
      expect potions(name) == 10 + (saved(name).receipts.get("jan-7")?.due("potion") else 0)
    }

    if first.exit_code == 0 { expect all_potions() == [20, 30, 20] }

    expect_run(amend_command, 0, amended_table)
    scenarios.power_loss()
    expect all_potions() == [20, 30, 20]
  })
}

test "after a kill, a power cut or a failing disk, a second recall takes the rest" with scenarios {
  with_tool(() => {
    expect run_command(grant_command).exit_code == 0
    _ = simulate(() => run_command(recall_command))
    expect_all_or_nothing()

    expect run_command(recall_command).stdout == shortfall_header
    scenarios.power_loss()
    expect potions("ann") == 10 and potions("bo") == 10
    expect run_command(grant_command).exit_code == 2
  })
}

test "the next run clears away the draft that a kill, a power cut or a failing disk left"
    with scenarios {
  with_tool(() => {
    _ = simulate(() => run_command(grant_command))
    expect run_command(grant_command).exit_code == 0
    expect folder_listing() == "ann.json bo.json cy.json"
  })
}
