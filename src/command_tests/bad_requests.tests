// Runs the command with options that are invalid, or that no legend can meet.
import server/scenarios { CommandResult, run_command }
import ./helpers { impossible, with_tool }

test "bad options are refused" with scenarios {
  with_tool(() => {
    for options in ["", "-p 0", "-p 5", "-p -1", "-p 1 -b 0", "-p 1 -r average"] {
      expect run_command("rents.csv {options}") is CommandResult { exit_code: 2, stdout: "", .. }
    }
  })
}

test "when no legend is possible, it says why" with scenarios {
  with_tool(() => {
    expect run_command("rents.csv -p 1000")
      == impossible("the printed figures can fill only 2 bands, since equal ones share a band")
    expect run_command("rents.csv -p 1 -b 2 -r 300 -r 500")
      == impossible("the required boundaries need at least 3 bands")
    expect run_command("rents.csv -p 1 -r -1.5") == impossible(
      "no printed figure is in \"Under -1.5\", so a required boundary leaves a band empty"
    )
    expect run_command("- -p 1", input: "a,b\nAsh,\n") == impossible("no region has a value")
  })
}
