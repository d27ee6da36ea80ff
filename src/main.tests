// These tests run the real main on a simulated machine, to try its input and output. Those in
// scenes/ try each of the tool's rules in the same way.
import server/scenarios { read_file, run_command, start_command, write_file }
import ./scenes/helpers {
  expect_no_change, expect_paid_once, grant_command, list_of, newcomer, terms, with_tool,
}

// Runs a scene on a simulated machine that has the tool and these files.
pub fn with_machine(files: [(Str, [u8])], scene: fn()) {
  scenarios.run(main, autostart: false, files: files, scene)
}

test "bad input stops the run before anyone is paid" with scenarios {
  (file, contents, message) = each(
    ("jan-7.json", terms.replace("minimum", "least"), "least_minutes"),
    ("jan-7.json", "", "is empty"),
    ("lost.csv", list_of(["ann,180", "ann,5"]), `"ann" is listed twice`),
    ("lost.csv", list_of(["ann,60", "ANN,0"]), `"ann" is listed twice`),
    ("lost.csv", list_of(["ann,180", "bo,soon"]), "line 3"),
  )
  with_tool(() => {
    write_file(file, contents)
    run = run_command(grant_command)
    expect run.exit_code == 2 and run.stdout == ""
    expect run.stderr.contains(file) and run.stderr.contains(message)
    expect read_file("players/ann.json") == newcomer
  })
}

test "a mistaken command line never looks like success" with scenarios {
  command = each("grant players", "{grant_command} --dryrun", "recall players ../jan-7")
  with_tool(() => {
    expect_no_change(() => { expect run_command(command).exit_code == 2 })
  })
}

test "a reader that goes away doesn't stop the gifts" with scenarios {
  with_tool(() => {
    process = start_command(grant_command)
    process.close_output()
    expect process.wait_for_exit(1m) == 1
    expect_paid_once()
  })
}
