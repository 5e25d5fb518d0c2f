// The film's children: one for each group, with its readings in order and on one grid of levels.
// Levels are counted from the crown.
import ./cell { Cell }
import ./levels { Level, level_digits, level_of, size_in_levels }
import ./number { Number }
import ./sheet { Row, Sheet }

// `from_zero` is the number's own size, in levels. It stops at `max_level`, which is already ample
// for any flat top.
pub data Reading { level: Level, from_zero: Level, cell: Cell, line: Int }

pub type Child { pub readonly name: Text, pub readonly readings: List<Reading> }
  where readings.size > 0
  claim every i in 0..@readings.size {
    every j in i..@readings.size { @readings[i].level <= @readings[j].level }
  }

// A level of 1 stands for 10^power more than the crown.
pub data Cast { children: List<Child>, crown: Number, power: Int }

pub fn Cast.of(sheet: Sheet, crown: Number) -> Cast {
  claim result.children.sum(child => child.readings.size) + sheet.unreadable.size == sheet.row_count

  // Each group becomes one child, in the same order, with its own name and its own rows.
  claim result.children.size == sheet.groups.size and every at, group in sheet.groups.entry_list() {
    is_made_of(result.children[at], group.key, group.value)
  }

  // All the levels are on one grid, and the crown is subtracted before they're rounded to it.
  claim result.crown == crown and every child in result.children {
    every each in child.readings {
      height = each.cell.number.minus(crown)
      is_within(height, result.power + 12)
        and each.level == level_of(height, result.power)
        and each.from_zero == size_in_levels(each.cell.number, result.power)
    }
  }

  // Rounding never carries a reading onto the crown, or across it.
  claim every child in result.children {
    every each in child.readings {
      (each.level < 0) == each.cell.number.is_below(crown)
        and (each.level > 0) == crown.is_below(each.cell.number)
    }
  }

  power = level_power(sheet, crown)
  children = sheet.groups.map((name, rows) => Child.of(name, rows, crown, power))
  Cast { children, crown, power }
}

spec fn is_made_of(child: Child, name: Str, rows: [Row]) -> Bool {
  child.name == name and is_permutation(child.readings.map(row_of), rows)
}

spec fn row_of(reading: Reading) -> Row { Row { cell: reading.cell, line: reading.line } }

// Picks the finest grid that holds the largest distance from the crown, or with none, the crown.
fn level_power(sheet: Sheet, crown: Number) -> Int {
  claim every _, rows in sheet.groups { are_within(rows, crown, result + 12) }

  var largest: Int? = none
  for _, rows in sheet.groups {
    invariant every name, done in sheet.groups {
      _rest.has(name) or are_within(done, crown, largest)
    }

    spec before = largest
    for at, row in rows {
      invariant are_within(rows[..at], crown, largest)
      invariant if before is some(earlier) { largest is some(now) and now >= earlier }

      height = row.cell.number.minus(crown)
      if height.sign == 0 { continue }
      largest = max(largest else height.magnitude, height.magnitude)
    }
  }

  (largest else crown.magnitude) - level_digits
}

spec fn are_within(rows: [Row], crown: Number, magnitude: Int?) -> Bool {
  every row in rows { is_within(row.cell.number.minus(crown), magnitude) }
}

spec fn is_within(value: Number, magnitude: Int?) -> Bool {
  value.sign == 0 or (magnitude is some(most) and value.magnitude <= most)
}

fn Child.of(name: Str, rows: [Row], crown: Number, power: Int) -> Child {
  claim result.readings.size == rows.size and is_made_of(result, name, rows)
  claim every each in result.readings {
    height = each.cell.number.minus(crown)
    is_within(height, power + 12)
      and each.level == level_of(height, power)
      and each.from_zero == size_in_levels(each.cell.number, power)
  }

  var readings = rows.map(row => {
    level = level_of(row.cell.number.minus(crown), power)
    Reading {
      level,
      from_zero: size_in_levels(row.cell.number, power),
      cell: row.cell,
      line: row.line,
    }
  })

  spec unsorted = readings
  prove unsorted.map(row_of) == rows

  // The second sort is stable, so numbers that share a level stay in their exact order.
  readings.sort_with((a, b) => a.cell.number.is_below(b.cell.number))
  readings.sort_by(reading => reading.level)
  proof permutation_map(readings, unsorted, row_of)
  Child { name, readings }
}

pub fn Child.lowest(self) -> read Reading {
  claim @readings.has(result) and every each in @readings { result.level <= each.level }

  @readings[0]
}

pub fn Child.highest(self) -> read Reading {
  claim @readings.has(result) and every each in @readings { each.level <= result.level }

  @readings[@readings.size - 1]
}
