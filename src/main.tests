// These tests run the real main on a simulated machine.
import file_details
import sim
import server/scenarios { CommandResult, main_host, read_file, run_command, write_file }
import ./helpers { table_of }
import ./scrape { between, findings_in, ruler_labels }

const small_table = "day,volts\nMon,1\nMon,2\nTue,-3\n"

fn with_tool(scene: fn()) {
  scenarios.run(main, autostart: false, files: [("in.csv", small_table)], scene)
}

fn refusal(exit_code: Int, message: Str) -> CommandResult {
  CommandResult { exit_code, stderr: "stand-on-end: {message}\n" }
}

fn warned(message: Str) -> CommandResult { CommandResult { stderr: "stand-on-end: {message}\n" } }

test "the same film is printed or saved, from a file or from standard input" with scenarios {
  with_tool(() => {
    printed = run_command("in.csv --value volts --group day")
    expect printed.exit_code == 0 and printed.stderr == "" and printed.stdout.starts_with("<svg ")
    expect run_command("- -v volts -g day", input: small_table) == printed
    expect run_command("in.csv -v volts -g day -o film.svg") == CommandResult {}
    expect read_file("film.svg") == printed.stdout
  })
}

test "a large --across gives one strip" with scenarios {
  with_tool(() => {
    expect run_command("in.csv -v volts -g day --across 99").stdout
      .contains("viewBox=\"0 0 3540 824\"")
  })
}

test "unreadable rows are mentioned, and the film is still made" with scenarios {
  with_tool(() => {
    write_file("bad.csv", "day,volts\nMon,1\nMon,lots\n")
    expect run_command("bad.csv -v volts -g day -o film.svg")
      == warned("1 of 2 rows couldn't be read, starting at line 3")
  })
}

test "rows that vanish between two ditto marks are mentioned" with scenarios {
  with_tool(() => {
    write_file(
      "ditto.csv",
      "day,kv,note\nMon,1,dry\nMon,2,\"\nTue,3,wet\nTue,9,wet\nWed,4,\"\nWed,5,dry\n",
    )
    expect run_command("ditto.csv --value kv --group day --out ditto.svg")
      == warned("1 row runs over several lines, starting at line 3")
    film = read_file("ditto.svg") else panic("there's no film")
    expect film.contains("Starring 3 hairs on 2 heads. No row was unreadable.")
    expect film.contains("1 row runs over several lines, from line 3 to line 6.")
  })
}

test "grouping by an ID column draws every row, with a warning" with scenarios {
  with_tool(() => {
    write_file(
      "ids.csv",
      "id,v\n{List.filled_by(2001, i => "{i + 1},{(i + 1) % 9 + 1}\n").join("")}",
    )
    expect run_command("ids.csv --value v --group id --out ids.svg")
      == warned("a browser may not open a film of 2,001 hairs on 2,001 heads")
    expect read_file("ids.svg")?.count("<title>line ") == 2001
  })
}

// stet damages what a test gives to the tool, so this one has every part of the format.
test "a table as a spreadsheet saves it is charted, with its findings" with scenarios {
  with_tool(() => {
    rows =
      ["1", "2.5", " 3 ", "-.5", "+4E0", "1.2e2"].map(cell => "\"Mon; \"\"wet\"\"\";{cell};\r\n")
    steady = "Mär;-50;\"two\r\nlines\"\r\n".repeat(5)
    write_file("week.csv", "\u{feff}Day;Volts;Notes\r\n{rows.join("")}\r\n{steady};n/a;")
    made = run_command("week.csv -v volts -g day")
    expect made.stderr.lines() == [
      "stand-on-end: 1 of 12 rows couldn't be read, starting at line 19",
      "stand-on-end: 5 rows run over several lines, starting at line 9",
    ]
    expect made.stdout.contains("Starring 11 hairs on 2 heads.")
    expect made.stdout.contains(
      "One lone reading soars to 1.2e2. None of its other 5 is above +4E0."
    )
    expect made.stdout.contains("Mär! All 5 of its readings are exactly -50.")
  })
}

test "each refusal says why" with scenarios {
  with_tool(() => {
    expect run_command("in.csv -v amps -g day")
      == refusal(1, "no column is called \"amps\". The columns are: day, volts")
    expect run_command("- -v a -g b", input: "") == refusal(1, "the table is empty")
    expect run_command("- -v a -g b", input: "a,a,b")
      == refusal(1, "more than one column is called \"a\"")
    expect run_command("x -v a -g b") == refusal(2, "\"x\": no such file or folder")
    expect run_command("in.csv -v volts").exit_code == 2
    expect run_command("in.csv -v volts -g day --across 0").exit_code == 2
    expect run_command("in.csv -v volts -g day -o nowhere/film.svg").exit_code == 3
  })
}

test "the table is never overwritten" with scenarios {
  with_tool(() => {
    expect run_command("in.csv -v volts -g day -o ./in.csv")
      == refusal(2, "--out would overwrite the table")
    expect read_file("in.csv") == small_table
  })
}

test "nor is a table that was piped in, whole or in part" with scenarios {
  with_tool(() => {
    saved = each(small_table, "Week 1\r\nday,volts\r\nMon,1\r\n", "\u{feff}{small_table}")
    piped = each(small_table, "day,volts\r\nMon,1", "\u{feff}\n\n{small_table}")
    write_file("in.csv", saved)
    expect run_command("- -v volts -g day -o in.csv", input: piped)
      == refusal(2, "--out isn't an earlier film, and may be where the table came from")
    expect read_file("in.csv") == saved
  })
}

test "nor is one whose header was changed on its way through the pipe" with scenarios {
  with_tool(() => {
    saved = "day,volts,notes\nMon,1,damp\n"
    write_file("in.csv", saved)
    expect run_command("- -v volts -g day -o in.csv", input: "day,volts\nMon,1\n").exit_code == 2
    expect read_file("in.csv") == saved
  })
}

// A pipe can make a table out of any file, so nothing in its rows can show that a file is safe.
test "a piped table's film replaces nothing but a film" (saved: Text) with scenarios {
  if saved.is_empty() or saved.starts_with("<svg xmlns=") { return }
  with_tool(() => {
    write_file("source", saved)
    expect run_command("- -v volts -g day -o source", input: small_table).exit_code == 2
    expect read_file("source") == saved
  })
}

test "a film replaces an earlier film or an empty file" with scenarios {
  with_tool(() => {
    film = run_command("in.csv -v volts -g day").stdout
    write_file("old", each("", run_command("in.csv -v volts -g volts").stdout))
    expect run_command("{each("-", "in.csv")} -v volts -g day -o old", input: small_table)
      == CommandResult {}
    expect read_file("old") == film
  })
}

test "if the table's file is named, any other file is replaced" with scenarios {
  with_tool(() => {
    write_file("old", each("day,amps\nMon,1\n", small_table))
    expect run_command("in.csv -v volts -g day -o old") == CommandResult {}
    expect read_file("old") == run_command("in.csv -v volts -g day").stdout
  })
}

table Name | path: Path {
  source   | "source"
  out      | "out"
  other    | "other"
}

// What someone may do to the files during a run.
type Change =
  | rename(Name, Name)
  | link(Name, Name)
  | duplicate(Name, Name)
  | remove(Name)
  | write(Name)

fn Change.make(self) {
  match self {
    :rename(from, to) => io.rename(from.path, to.path)
    :link(from, to) => file_details.make_symlink(from.path, to.path)
    :duplicate(from, to) => io.copy_file(from.path, to.path)
    :remove(name) => io.remove(name.path)
    :write(name) => io.save(name.path, "something else")
  }
}

fn names_of_table() -> List<Name> {
  Name.all.filter(name => (io.read_text(name.path) catch _ { "" }) == small_table)
}

// Charts `source` into `out`, and makes the changes as soon as the table is open. Also returns the
// names that the table had then.
fn run_during(changes: [Change]) -> (CommandResult, List<Name>) {
  write_file("source", small_table)
  (made, names) = sim.pause_at_file_operation(
    5,  // The first read.
    1m,
    () => run_command("source -v volts -g day -o out"),
    _ => {
      expect main_host().edit_disk(disk => disk.open_count()) == 1
      for change in changes {
        change.make() catch _ {}
      }

      names_of_table()
    },
  )
  (made, names else panic("the run was never paused"))
}

fn all_changes() -> List<Change> {
  var changes = List<Change>()
  for name in Name.all {
    changes.append([:remove(name), :write(name)])
    for to in Name.all {
      if to != name {
        changes.append([:rename(name, to), :link(name, to), :duplicate(name, to)])
      }
    }
  }

  changes
}

test "no two changes to the files make a run lose the table" with scenarios {
  with_tool(() => {
    if each(false, true) { write_file("out", "old") }
    (made, before) = run_during([each(all_changes()), each(all_changes())])
    after = names_of_table()
    expect after.is_empty() == before.is_empty() and after.has(:source) == before.has(:source)
    if made.exit_code != 0 { expect after == before }
  })
}

test "a table that moves anywhere else during a run still gets its film" with scenarios {
  with_tool(() => {
    if each(false, true) { write_file("out", "old") }
    change = each(Change.rename(:source, :other), Change.remove(:source), Change.write(:source))
    expect run_during([change]).0 == CommandResult {}
    expect read_file("out") == run_command("in.csv -v volts -g day").stdout
  })
}

const fills: List<Text> = [
  "A: 499.6 499.9 500 500.2 500.4",
  "B: 493.5 494 494.5 505.5 506 506.5",
  "C: 478.2 499 500.0 500.5 501 501.5",
]

// Runs the command on a table of those groups, and returns the film that it saves.
fn chart(options: Str, groups: [Text]) -> Text {
  write_file("t.csv", table_of(groups))
  expect run_command("t.csv -v v -g g {options} -o film.svg") == CommandResult {}
  read_file("film.svg") else panic("there's no film")
}

const fills_shapes: List<Text> = [
  "Not a hair out of place, A! All 5 of its readings lie from 499.6 to 500.4.",
  "In two minds, are we, B? 3 of its readings are 494.5 or less, and 3 are 505.5 or more. Not one lies between.",
  "Good heavens, C! One lone reading sinks to 478.2. None of its other 5 is below 499.",
]

test "with the crown at 500, each line of bottles shows its shape" with scenarios {
  with_tool(() => {
    picture = chart("--crown 500", fills)
    expect ruler_labels(picture) == "480 485 490 495 500 505"
      and picture.contains("The crown is 500. ")
    droop = "Oh, what a droop, B! 3 of its 6 readings are below 500. The lowest is 493.5."
    expect findings_in(picture) == [fills_shapes[0], fills_shapes[1], droop, fills_shapes[2]]
    expect between(picture, "href=\"#face-", "\"") == ["smug", "torn", "startled"]
    expect picture.contains(">5 hairs, 2 below 500<") and picture.contains(">6 hairs, 3 below 500<")
    expect picture.contains("<title>line 15: 500.0</title>")
  })
}

test "a crown may be between marks, negative, or have an exponent" with scenarios {
  with_tool(() => {
    expect ruler_labels(chart("--crown 37.2", ["East: 36.1 36.8 37.2", "West: 37.9 39.4"]))
      == "36.5 37.2 37.5 38 38.5 39"

    signal = chart("--crown -40", ["Kitchen: -45 -46 -44", "Shed: -80 -88 -75"])
    expect ruler_labels(signal) == "-80 -70 -60 -50 -40"
      and signal.count(">3 hairs, 3 below -40<") == 2
    expect findings_in(signal)
      .has("Oh, what a droop, Shed! 3 of its 3 readings are below -40. The lowest is -88.")

    expect ruler_labels(chart("--crown 1e7", [
      "A: 10000000.00125 10000000.0031",
      "B: 9999999.9984",
    ])) == "9,999,999.999 10,000,000 10,000,000.001 10,000,000.002 10,000,000.003"
  })
}

test "auto makes all the bottles' hair stand, and still shows their shapes" with scenarios {
  with_tool(() => {
    picture = chart("--crown auto", fills)
    expect picture == chart("--crown 470", fills) and findings_in(picture) == fills_shapes
  })
}

test "with no two different readings, auto changes nothing" with scenarios {
  with_tool(() => {
    write_file("t.csv", table_of(["A: 7", "B: 7.0 n/a"]))
    made = run_command("t.csv -v v -g g --crown auto")
    expect made == run_command("t.csv -v v -g g") and made.stdout.contains("The crown is zero.")
  })
}

test "if every reading is the same negative number, auto leaves the hair drooping" with scenarios {
  with_tool(() => {
    picture = chart("--crown auto", ["A: -7 -7.0"])
    expect picture == chart("--crown 0", ["A: -7 -7.0"])
    expect findings_in(picture)
      == ["Oh, what a droop, A! 2 of its 2 readings are below zero. The lowest is -7."]
  })
}

test "a crown of zero changes nothing, however it's written" with scenarios {
  with_tool(() => {
    expect run_command("in.csv -v volts -g day --crown {each("0", "-0", "-.0", "0e99", "' 0 '")}")
      == run_command("in.csv -v volts -g day")
  })
}

test "a crown that no cell could write is a wrong option" with scenarios {
  with_tool(() => {
    wrong = each("1,200", "NaN", "''", "5%", "Auto", "1e99999999999999999999")
    made = run_command("in.csv -v volts -g day --crown {wrong}")
    expect made.exit_code == 2 and made.stdout == "" and made.stderr.contains("--crown")
  })
}

test "nothing is written if the ruler would need too many digits" with scenarios {
  with_tool(() => {
    write_file("t.csv", table_of(["A: 10000000.000001", "B: 10000000.000004 n/a"]))
    write_file("old.svg", "kept")
    (crown, out) = (each("1e7", "1.000000000001", "auto"), each("", "-o old.svg", "-o new.svg"))
    expect run_command("t.csv -v v -g g --crown {crown} {out}")
      == refusal(2, "with this crown, the ruler would need more than 12 digits")
    expect read_file("old.svg") == "kept" and read_file("new.svg") is none
  })
}

test "computed lap times are quoted to two decimals" with scenarios {
  with_tool(() => {
    laps: List<Text> = [
      "Mon: 10.104166666666666 10.4 10.7 11.2 11.497916666666667 16.333333333333332",
      "Tue: 12.9 13.2 13.541666666666666 13.8 14.1",
    ]
    expect findings_in(chart("--decimals 2", laps)) == [
      "Good heavens, Mon! One lone reading soars to about 16.33. The highest of its other 5 is about 11.50.",
      "And then came Tue! Of its 5 readings, the middle one is about 13.54. That reading beats every other group’s median.",
      "Not a hair out of place, Tue! All 5 of its readings lie from 12.9 to 14.1.",
    ]
  })
}

test "rounding may drop the point, meet a half or carry" with scenarios {
  with_tool(() => {
    expect findings_in(chart("--decimals 0", [
      "A: 20.2 20.4 20.666666666666668 40.333333333333336 40.6 40.9",
    ]))
      == [
        "In two minds, are we, A? Its lowest 3 readings end at about 21, and its highest 3 begin at about 40. Not one lies between the two tiers.",
      ]
    expect findings_in(chart("--decimals 2", ["A: 7.5 7.51 7.52 7.53 7.545"])) == [
      "Not a hair out of place, A! The lowest of its 5 readings is 7.5, and the highest is about 7.55.",
    ]
    expect findings_in(chart("--decimals 2", ["A: 9.9500 9.96 9.97 9.98 9.996"])) == [
      "Not a hair out of place, A! The lowest of its 5 readings is 9.95, and the highest is about 10.00.",
    ]
  })
}

test "neither the crown nor an exponent is rounded" with scenarios {
  with_tool(() => {
    expect findings_in(chart("--decimals 1 --crown 0.25", ["Field: -3.25 -2.5 -1 1.5"]))
      == ["Oh, what a droop, Field! 3 of its 4 readings are below 0.25. The lowest is about -3.3."]
    expect findings_in(chart("--decimals 2", ["A: 1.23456e-7", "B: 1.1e-7"])) == [
      "And then came A! Its only reading is about 1.23e-7. That reading beats every other group’s median.",
    ]
  })
}

test "a large number isn't rounded away because its digits come after the point" with scenarios {
  with_tool(() => {
    for (cell, quote) in [("0.4321E+03", "0.4E+03"), ("0.9600E+03", "1.0E+03")] {
      expect findings_in(chart("--decimals 0", ["A: {cell}", "B: 0.1250E+03"])) == [
        "And then came A! Its only reading is about {quote}. That reading beats every other group’s median.",
      ]
    }

    expect findings_in(chart("--decimals 2", ["A: 0.004321e5", "B: -0.0125e4"])) == [
      "And then came A! Its only reading is about 0.00432e5. That reading beats every other group’s median.",
      "Oh, what a droop, B! Its only reading is below zero, at -0.0125e4.",
    ]
  })
}

test "--decimals takes just a whole number from 0 to 9" with scenarios {
  with_tool(() => {
    plain = run_command("in.csv -v volts -g day")
    for decimals in 0..=9 {
      expect run_command("in.csv -v volts -g day --decimals {decimals}") == plain
    }

    for wrong in ["10", "1.5", "-1", "two", "1e0", "0x2", "''", ""] {
      made = run_command("in.csv -v volts -g day --decimals {wrong}")
      expect made.exit_code == 2 and made.stdout == "" and made.stderr.contains("--decimals")
    }
  })
}
