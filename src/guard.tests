import sim
import server/scenarios { CommandResult, main_host, read_file, run_command, write_file }
import ./command { refusal, small_table, with_tool }

test "the table is never overwritten" with scenarios {
  with_tool(() => {
    expect run_command("in.csv -v volts -g day -o ./in.csv")
      == refusal(2, "--out would overwrite the table")
    expect read_file("in.csv") == small_table
  })
}

test "nor is a table that was piped in, whole or in part" with scenarios {
  with_tool(() => {
    saved = each(small_table, "Week 1\r\nday,volts\r\nMon,1\r\n", "\u{feff}{small_table}")
    piped = each(small_table, "day,volts\r\nMon,1", "\u{feff}\n\n{small_table}")
    write_file("in.csv", saved)
    expect run_command("- -v volts -g day -o in.csv", input: piped)
      == refusal(2, "--out isn't an earlier film, and may be where the table came from")
    expect read_file("in.csv") == saved
  })
}

test "nor is one whose header was changed on its way through the pipe" with scenarios {
  with_tool(() => {
    saved = "day,volts,notes\nMon,1,damp\n"
    write_file("in.csv", saved)
    expect run_command("- -v volts -g day -o in.csv", input: "day,volts\nMon,1\n").exit_code == 2
    expect read_file("in.csv") == saved
  })
}

// A pipe can make a table out of any file, so nothing in its rows can show that a file is safe.
test "a piped table's film replaces nothing but a film" (saved: Text) with scenarios {
  if saved.is_empty() or saved.starts_with("<svg xmlns=") { return }
  with_tool(() => {
    write_file("source", saved)
    expect run_command("- -v volts -g day -o source", input: small_table).exit_code == 2
    expect read_file("source") == saved
  })
}

test "a film replaces an earlier film or an empty file" with scenarios {
  with_tool(() => {
    film = run_command("in.csv -v volts -g day").stdout
    write_file("old", each("", run_command("in.csv -v volts -g volts").stdout))
    expect run_command("{each("-", "in.csv")} -v volts -g day -o old", input: small_table)
      == CommandResult {}
    expect read_file("old") == film
  })
}

test "if the table's file is named, any other file is replaced" with scenarios {
  with_tool(() => {
    write_file("old", each("day,amps\nMon,1\n", small_table))
    expect run_command("in.csv -v volts -g day -o old") == CommandResult {}
    expect read_file("old") == run_command("in.csv -v volts -g day").stdout
  })
}

table Name | path: Path {
  source   | "source"
  out      | "out"
  other    | "other"
}

// What someone may do to the files during a run.
type Change =
  | rename(Name, Name)
  | link(Name, Name)
  | duplicate(Name, Name)
  | remove(Name)
  | write(Name)

fn Change.make(self) {
  match self {
    :rename(from, to) => io.rename(from.path, to.path)
    :link(from, to) => file_details.make_symlink(from.path, to.path)
    :duplicate(from, to) => io.copy_file(from.path, to.path)
    :remove(name) => io.remove(name.path)
    :write(name) => io.save(name.path, "something else")
  }
}

fn names_of_table() -> List<Name> {
  Name.all.filter(name => (io.read_text(name.path) catch _ { "" }) == small_table)
}

// Charts `source` into `out`, and makes the changes as soon as the table is open. Also returns the
// names that the table had then.
fn run_during(changes: [Change]) -> (CommandResult, List<Name>) {
  write_file("source", small_table)
  (made, names) = sim.pause_at_file_operation(
    5,  // The first read.
    1m,
    () => run_command("source -v volts -g day -o out"),
    _ => {
      expect main_host().edit_disk(disk => disk.open_count()) == 1
      for change in changes {
        change.make() catch _ {}
      }

      names_of_table()
    },
  )
  (made, names else panic("the run was never paused"))
}

fn all_changes() -> List<Change> {
  var changes = List<Change>()
  for name in Name.all {
    changes.append([:remove(name), :write(name)])
    for to in Name.all {
      if to != name {
        changes.append([:rename(name, to), :link(name, to), :duplicate(name, to)])
      }
    }
  }

  changes
}

test "no two changes to the files make a run lose the table" with scenarios {
  with_tool(() => {
    if each(false, true) { write_file("out", "old") }
    (made, before) = run_during([each(all_changes()), each(all_changes())])
    after = names_of_table()
    expect after.is_empty() == before.is_empty() and after.has(:source) == before.has(:source)
    if made.exit_code != 0 { expect after == before }
  })
}

test "a table that moves anywhere else during a run still gets its film" with scenarios {
  with_tool(() => {
    if each(false, true) { write_file("out", "old") }
    change = each(Change.rename(:source, :other), Change.remove(:source), Change.write(:source))
    expect run_during([change]).0 == CommandResult {}
    expect read_file("out") == run_command("in.csv -v volts -g day").stdout
  })
}
