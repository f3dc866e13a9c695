// The help, and files that can't be read or written. The command's other tests are in command/.
import server/scenarios { CommandResult, run_command, start_command, write_file }
import ./command/harness { header, printed, two_aisles }

test "the help says what the two files and the options are" with scenarios {
  expected = [
    "usage: pickpath [options] LAYOUT [PICKS]",
    "Prints the shortest round trip through a list of picks, and its length.",
    `  LAYOUT         JSON, as in {"aisle_lengths": [20, 20], "spacing": 3, "depot": 0}`,
    "  PICKS          CSV with the columns item, aisle and depth, or else standard input",
    "  --capacity N   split the list into trips, for a cart that takes this much",
    "  --load COLUMN  the column that gives each pick's load, which is otherwise 1",
    "  --decimals N   round the lengths to this many decimal places, from 0 to 3 (3 by default)",
    "  -h, --help",
  ]

  scenarios.run(main, autostart: false, () => {
    expect run_command(each("-h", "--help")) == printed(expected)
  })
}

test "input that can't be read ends with 2" with scenarios {
  scenarios.run(main, autostart: false, () => {
    expect run_command("x")
      == CommandResult { exit_code: 2, stderr: "pickpath: \"x\": no such file or folder\n" }

    write_file("x", [u8(255)])
    expect run_command("x") == CommandResult { exit_code: 2, stderr: "pickpath: x isn't UTF-8\n" }
    expect run_command("").exit_code == 2

    write_file("layout", two_aisles)
    expect run_command("layout", input: [u8(255)])
      == CommandResult { exit_code: 2, stderr: "pickpath: standard input isn't UTF-8\n" }
  })
}

test "output that can't be written ends with 3" with scenarios {
  scenarios.run(main, autostart: false, () => {
    write_file("layout", two_aisles)
    command = start_command("layout")
    command.close_output()
    command.type_text(header)
    command.close_input()
    expect command.wait_for_exit(1s) == 3
    expect command.stderr() == "pickpath: output was lost: \"standard output\": it's closed\n"
  })
}
