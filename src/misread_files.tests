// Runs the command on files that could be mapped wrongly without the editor noticing.
import server/scenarios { CommandResult, run_command }
import ./main

fn check_run(options: Str, input: Str, expected: CommandResult) {
  scenarios.run(main.main, autostart: false, () => {
    expect run_command("- {options}", input: input) == expected
  })
}

fn check_refuses(options: Str, input: Str, message: Str) {
  check_run(options, input, CommandResult { exit_code: 2, stderr: "legends: {message}\n" })
}

const other_separator = "a heading has a semicolon or a tab. Save the file with commas between its columns, or if it has them, give --value"

test "a semicolon file doesn't get a legend of its cents" with scenarios {
  headings = each("Kreis;Miete (EUR, netto)", "Kreis;Miete", `"Kreis";"Miete"`)
  input = "{headings}\nAachen;8,95\nBonn;11,20\nCelle;6,75\n"
  check_refuses("--precision 0.01 --bands 3", input, other_separator)
}

test "a file of tabs doesn't lose its thousands" with scenarios {
  input = "\trent, monthly\nAsh\t1,950\nBay\t2,100\n"
  check_refuses("--precision 1 --bands 2 --csv", input, other_separator)
}

test "ditto marks don't lose a region" with scenarios {
  input = "region,rent,source\nAsh,900,ONS\nBay,1000,\"\nCam,2100,\"\nDee,1200,VOA\n"
  check_refuses(
    "--precision 1 --bands 2 --value rent --csv",
    input,
    "line 3: a cell runs on to the next line. Check its quotes",
  )
}
