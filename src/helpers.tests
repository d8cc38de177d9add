// Ways to make cells, for the tests.

import ./cell { Cell, Face, Level }

// The cell with this face and these digits, as in "5/0132". It follows the format one digit at a
// time, and uses none of the package's bit tricks.
pub fn named(name: Str) -> Cell {
  var number = u64(name[0] - '0'), used = 3
  for digit in name.bytes[2..] {
    number = number * 4 + u64(digit - '0')
    used += 2
  }

  Cell.from_number((number * 2 + 1) << (63 - used)) else panic("{name} isn't a cell")
}

// A cell's name, in a form that tests can generate.
pub data Path { face: Face, digits: [Digit; 30], level: Level }
pub type Digit = Int where 0 <= it < 4

pub fn Path.name(self) -> Text {
  "{@face}/" + @digits[..@level].map(digit => "{digit}").join("")
}

pub fn Path.cell(self) -> Cell { named(@name()) }

pub fn all_cells(level: Level) -> List<Cell> {
  var names = List.filled_by(8, face => "{face}/")
  for _ in 0..level {
    names = names.flat_map(name => List.filled_by(4, digit => "{name}{digit}"))
  }

  names.map(name => named(name))
}
