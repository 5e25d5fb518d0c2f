import server/scenarios { CommandResult, read_file, run_command, write_file }
import ./command { refusal, small_table, warned, with_tool }

test "the same film is printed or saved, from a file or from standard input" with scenarios {
  with_tool(() => {
    printed = run_command("in.csv --value volts --group day")
    expect printed.exit_code == 0 and printed.stderr == "" and printed.stdout.starts_with("<svg ")
    expect run_command("- -v volts -g day", input: small_table) == printed
    expect run_command("in.csv -v volts -g day -o film.svg") == CommandResult {}
    expect read_file("film.svg") == printed.stdout
  })
}

test "a large --across gives one strip" with scenarios {
  with_tool(() => {
    expect run_command("in.csv -v volts -g day --across 99").stdout
      .contains("viewBox=\"0 0 3540 824\"")
  })
}

test "unreadable rows are mentioned, and the film is still made" with scenarios {
  with_tool(() => {
    write_file("bad.csv", "day,volts\nMon,1\nMon,lots\n")
    expect run_command("bad.csv -v volts -g day -o film.svg")
      == warned("1 of 2 rows couldn't be read, starting at line 3")
  })
}

test "rows that vanish between two ditto marks are mentioned" with scenarios {
  with_tool(() => {
    write_file(
      "ditto.csv",
      "day,kv,note\nMon,1,dry\nMon,2,\"\nTue,3,wet\nTue,9,wet\nWed,4,\"\nWed,5,dry\n",
    )
    expect run_command("ditto.csv --value kv --group day --out ditto.svg")
      == warned("1 row runs over several lines, starting at line 3")
    film = read_file("ditto.svg") else panic("there's no film")
    expect film.contains("Starring 3 hairs on 2 heads. No row was unreadable.")
    expect film.contains("1 row runs over several lines, from line 3 to line 6.")
  })
}

test "grouping by an ID column draws every row, with a warning" with scenarios {
  with_tool(() => {
    write_file(
      "ids.csv",
      "id,v\n{List.filled_by(2001, i => "{i + 1},{(i + 1) % 9 + 1}\n").join("")}",
    )
    expect run_command("ids.csv --value v --group id --out ids.svg")
      == warned("a browser may not open a film of 2,001 hairs on 2,001 heads")
    expect read_file("ids.svg")?.count("<title>line ") == 2001
  })
}

// stet damages what a test gives to the tool, so this one has every part of the format.
test "a table as a spreadsheet saves it is charted, with its findings" with scenarios {
  with_tool(() => {
    rows =
      ["1", "2.5", " 3 ", "-.5", "+4E0", "1.2e2"].map(cell => "\"Mon; \"\"wet\"\"\";{cell};\r\n")
    steady = "Mär;-50;\"two\r\nlines\"\r\n".repeat(5)
    write_file("week.csv", "\u{feff}Day;Volts;Notes\r\n{rows.join("")}\r\n{steady};n/a;")
    made = run_command("week.csv -v volts -g day")
    expect made.stderr.lines() == [
      "stand-on-end: 1 of 12 rows couldn't be read, starting at line 19",
      "stand-on-end: 5 rows run over several lines, starting at line 9",
    ]
    expect made.stdout.contains("Starring 11 hairs on 2 heads.")
    expect made.stdout.contains(
      "One lone reading soars to 1.2e2. None of its other 5 is above +4E0."
    )
    expect made.stdout.contains("Mär! All 5 of its readings are exactly -50.")
  })
}

test "each refusal says why" with scenarios {
  with_tool(() => {
    expect run_command("in.csv -v amps -g day")
      == refusal(1, "no column is called \"amps\". The columns are: day, volts")
    expect run_command("- -v a -g b", input: "") == refusal(1, "the table is empty")
    expect run_command("- -v a -g b", input: "a,a,b")
      == refusal(1, "more than one column is called \"a\"")
    expect run_command("x -v a -g b") == refusal(2, "\"x\": no such file or folder")
    expect run_command("in.csv -v volts").exit_code == 2
    expect run_command("in.csv -v volts -g day --across 0").exit_code == 2
    expect run_command("in.csv -v volts -g day -o nowhere/film.svg").exit_code == 3
  })
}
