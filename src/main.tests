import server/scenarios { CommandResult, read_file, run_command, write_file }
import ./command { refusal, small_table, warned, with_tool }
import ./scrape { between, findings_in }

test "the same film is printed or saved, from a file or from standard input" with scenarios {
  with_tool(() => {
    printed = run_command("in.csv --value volts --group day")
    expect printed.exit_code == 0 and printed.stderr == "" and printed.stdout.starts_with("<svg ")
    expect run_command("- -v volts -g day", input: small_table) == printed
    expect run_command("in.csv -v volts -g day -o film.svg") == CommandResult {}
    expect read_file("film.svg") == printed.stdout
  })
}

test "six frames, at most four across, are cut into two lengths of three" with scenarios {
  with_tool(() => {
    week = "Day;Volts\r\nMon;1\r\nMon;2\r\nTue;7\r\nTue;8\r\nTue;9\r\n"
    expect run_command("- --value volts --group day --across 4 --out week.svg", input: week)
      == CommandResult {}
    picture = read_file("week.svg") else panic("there's no film")
    expect between(picture, "class=\"frame\" transform=\"translate(", ")")
      == ["30 72", "530 72", "1030 72", "30 876", "530 876", "1030 876"]
    expect findings_in(picture) == [
      "And then came Tue! Most of its 3 readings are 8 or more. No other group can say the same.",
    ]
  })
}

test "a large --across gives one strip" with scenarios {
  with_tool(() => {
    expect run_command("in.csv -v volts -g day --across 99").stdout
      .contains("viewBox=\"0 0 3540 824\"")
  })
}

test "unreadable rows are mentioned, and the film is still made" with scenarios {
  with_tool(() => {
    write_file("bad.csv", "day,volts\nMon,1\nMon,lots\n")
    expect run_command("bad.csv -v volts -g day -o film.svg")
      == warned("1 of 2 rows couldn't be read, starting at line 3")
  })
}

test "a table with no readable row gets just its titles and credits" with scenarios {
  with_tool(() => {
    write_file("none.tsv", "day\tvolts\nMon\t\nMon\t1,200\nTue\t1\t2\n")
    expect run_command("none.tsv --value volts --group day --out none.svg")
      == warned("3 of 3 rows couldn't be read, starting at line 2")
    picture = read_file("none.svg") else panic("there's no film")
    expect picture.count("class=\"frame\"") == 3 and picture.count("class=\"card\"") == 3
    credits = [
      "Starring 0 hairs on 0 heads. Left on the cutting-room floor, 3 unreadable rows:",
      "1 with no value (line 2)",
      "1 with no number to be read (line 3)",
      "1 with too many or too few cells (line 4)",
    ]
    expect picture.contains(credits.join(" "))
  })
}

test "rows that vanish between two ditto marks are mentioned" with scenarios {
  with_tool(() => {
    write_file(
      "ditto.csv",
      "day,kv,note\nMon,1,dry\nMon,2,\"\nTue,3,wet\nTue,9,wet\nWed,4,\"\nWed,5,dry\n",
    )
    expect run_command("ditto.csv --value kv --group day --out ditto.svg")
      == warned("1 row runs over several lines, starting at line 3")
    film = read_file("ditto.svg") else panic("there's no film")
    expect film.contains("Starring 3 hairs on 2 heads. No row was unreadable.")
    expect film.contains("1 row runs over several lines, from line 3 to line 6.")
  })
}

test "grouping by an ID column draws every row, with a warning" with scenarios {
  with_tool(() => {
    write_file(
      "ids.csv",
      "id,v\n{List.filled_by(2001, i => "{i + 1},{(i + 1) % 9 + 1}\n").join("")}",
    )
    expect run_command("ids.csv --value v --group id --out ids.svg")
      == warned("a browser may not open a film of 2,001 hairs on 2,001 heads")
    expect read_file("ids.svg")?.count("<title>line ") == 2001
  })
}

// stet damages what a test gives to the tool, so this one has every part of the format.
test "a table as a spreadsheet saves it is charted, with its findings" with scenarios {
  with_tool(() => {
    rows =
      ["1", "2.5", " 3 ", "-.5", "+4E0", "1.2e2"].map(cell => "\"Mon; \"\"wet\"\"\";{cell};\r\n")
    steady = "Mär;-50;\"two\r\nlines\"\r\n".repeat(5)
    write_file("week.csv", "\u{feff}Day;Volts;Notes\r\n{rows.join("")}\r\n{steady};n/a;")
    made = run_command("week.csv -v volts -g day")
    expect made.stderr.lines() == [
      "stand-on-end: 1 of 12 rows couldn't be read, starting at line 19",
      "stand-on-end: 5 rows run over several lines, starting at line 9",
    ]
    expect made.stdout.contains("Starring 11 hairs on 2 heads.")
    expect made.stdout.contains(
      "One lone reading soars to 1.2e2. None of its other 5 is above +4E0."
    )
    expect made.stdout.contains("Mär! All 5 of its readings are exactly -50.")
  })
}

test "each refusal says why" with scenarios {
  with_tool(() => {
    expect run_command("in.csv -v amps -g day")
      == refusal(1, "no column is called \"amps\". The columns are: day, volts")
    expect run_command("- -v a -g b", input: "") == refusal(1, "the table is empty")
    expect run_command("- -v a -g b", input: "a,a,b")
      == refusal(1, "more than one column is called \"a\"")
    expect run_command("x -v a -g b") == refusal(2, "\"x\": no such file or folder")
    expect run_command("in.csv -v volts").exit_code == 2
    expect run_command("in.csv -v volts -g day --across 0").exit_code == 2
    expect run_command("in.csv -v volts -g day -o nowhere/film.svg").exit_code == 3
  })
}

test "a run that fails prints no film, and leaves its files as they were" with scenarios {
  with_tool(() => {
    week = "day,volts\nMon,1\nTue,2\n"
    (saved, arguments, exit_code, word) = each(
      ("\n\n", "file -v volts", 1, "table"),
      (week, "file -v amps", 1, "amps"),
      ("day,Volts,VOLTS\nMon,1,2\n", "file -v volts", 1, "more"),
      (week, "file -v volts -o ./file", 2, "overwrite"),
      ("Not a film.\n", "- -v volts -o file", 2, "earlier"),
      (week, "file -v volts -o missing/week.svg", 3, "written"),
    )
    write_file("file", saved)
    made = run_command("{arguments} -g day", input: week)
    expect made.exit_code == exit_code and made.stdout == "" and made.stderr.contains(word)
    expect read_file("file") == saved and read_file("missing/week.svg") is none
  })
}
