// The film's children: one for each group, with its readings in order and on one grid of levels.
import ./number { Level, Number, level_digits }
import ./sheet { Row, Sheet }

pub data Reading { level: Level, number: Number, line: Int }

pub type Child { pub readonly name: Text, pub readonly readings: List<Reading> }
  where readings.size > 0
  claim every i in 0..@readings.size {
    every j in i..@readings.size { @readings[i].level <= @readings[j].level }
  }

// A level of 1 stands for 10^power.
pub data Cast { children: List<Child>, power: Int }

pub fn Cast.of(sheet: Sheet) -> Cast {
  claim result.children.sum(child => child.readings.size) + sheet.unreadable.size == sheet.row_count

  power = level_power(sheet)
  Cast { children: sheet.groups.map((name, rows) => Child.of(name, rows, power)), power }
}

// Picks the finest grid that holds the table's largest number.
fn level_power(sheet: Sheet) -> Int {
  var largest: Int? = none
  for _, rows in sheet.groups {
    for row in rows {
      if row.number.sign == 0 { continue }
      largest = max(largest else row.number.magnitude, row.number.magnitude)
    }
  }

  if largest is some(magnitude) { magnitude - level_digits } else { 0 }
}

fn Child.of(name: Str, rows: [Row], power: Int) -> Child {
  claim result.readings.size == rows.size

  var readings = rows.map(row => {
    Reading { level: row.number.level(power), number: row.number, line: row.line }
  })

  // The second sort is stable, so numbers that share a level stay in their exact order.
  readings.sort_with((a, b) => a.number.is_below(b.number))
  readings.sort_by(reading => reading.level)
  Child { name, readings }
}

pub fn Child.lowest(self) -> read Reading {
  claim @readings.has(result) and every each in @readings { result.level <= each.level }

  @readings[0]
}

pub fn Child.highest(self) -> read Reading {
  claim @readings.has(result) and every each in @readings { each.level <= result.level }

  @readings[@readings.size - 1]
}
