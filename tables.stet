// Color tables, and the check that keeps damaged ones out.

import ./colors as rgb { Rgb }

// A table has this many points on a side. The range is that of the .cube format.
export const min_size = 2
export const max_size = 256

pub type TableSize = Int where min_size <= it <= max_size

// A color's red, green and blue, and a zero that pads it to the size of a vector.
pub type Entry = [F32; 4]

// A table that has passed the check. It maps each color of the cube from 0 to 1 to another color.
pub type Table { pub readonly size: TableSize, pub readonly entries: List<Entry> }
  where entries.size == size * size * size
  claim every entry in @entries { color_of(entry).is_finite() }

pub inline fn color_of(entry: Entry) -> Rgb { Rgb { r: entry[0], g: entry[1], b: entry[2] } }

// The color at a grid point, which has to be inside the table.
pub spec fn Table.at(self, red: Int, green: Int, blue: Int) -> Rgb {
  color_of(@entries.get(red + green * @size + blue * @size * @size) else [0.0; 4])
}

// Whether each grid point from black to white holds a gray.
pub spec fn Table.has_neutral_grays(self) -> Bool {
  every i in 0..@size { color_of(@entries[gray_position(@size, i)]).is_gray() }
}

pub spec fn gray_position(size: Int, i: Int) -> Int { i + i * size + i * size * size }

pub data WrongCount { expected: Int, found: Int }

// A number's position among those that were passed, and the grid point that it belongs to.
pub data BadNumber { position: Int, red: Int, green: Int, blue: Int }

// Why a table was refused.
pub type Damage = bad_size(Int) | wrong_count(WrongCount) | not_finite(BadNumber)

Damage is Shown {
  fn text(self) -> Text { @message() }
}

// Returns the reason as a sentence for the colorist.
export fn Damage.message(self) -> Text {
  match self {
    :bad_size(size) => "a table has {min_size} to {max_size} points on a side, not {size}"
    :wrong_count(count) => "the table should have {count.expected} numbers, but has {count.found}"
    :not_finite(at) => "the entry at grid point ({at.red}, {at.green}, {at.blue}) isn't finite"
  }
}

// Checks a table and copies it. `numbers` has the red, green and blue of each grid point, in the
// order of a .cube file, where red changes fastest and blue slowest.
export fn Table.new(size: Int, numbers: [F32]) -> Table fails Damage {
  claim terminates
  claim succeeds
    == (2 <= size <= 256
      and numbers.size == 3 * size * size * size
      and every number in numbers { number.is_finite() })

  claim if succeeds {
    result.size == size and every i, entry in result.entries {
      identical(color_of(entry), Rgb {
        r: numbers[3 * i],
        g: numbers[3 * i + 1],
        b: numbers[3 * i + 2],
      })
    }
  }

  // The reason is the first of its faults.
  claim if fails damage { is_first_fault(damage, size, numbers) }

  side = TableSize.of(size) else fail :bad_size(size)
  count = side * side * side
  if numbers.size != 3 * count {
    fail :wrong_count(WrongCount { expected: 3 * count, found: numbers.size })
  }

  if numbers.find_where(number => not number.is_finite()) is some(position) {
    point = position / 3
    (red, green, blue) = (point % side, point / side % side, point / side / side)
    fail :not_finite(BadNumber { position, red, green, blue })
  }

  entries =
    List.filled_by(count, i => [numbers[3 * i], numbers[3 * i + 1], numbers[3 * i + 2], 0.0])
  Table { size: side, entries }
}

spec fn is_first_fault(damage: Damage, size: Int, numbers: [F32]) -> Bool {
  count = 3 * size * size * size
  match damage {
    :bad_size(named) => named == size and not (2 <= size <= 256)
    :wrong_count(WrongCount { expected, found }) =>
      2 <= size <= 256 and expected == count and found == numbers.size and found != expected
    :not_finite(at) =>
      2 <= size <= 256 and numbers.size == count and is_first_bad(at, size, numbers)
  }
}

// Whether `at` names the first number that isn't finite, and the grid point that it belongs to.
spec fn is_first_bad(at: BadNumber, size: Int, numbers: [F32]) -> Bool {
  0 <= at.position < numbers.size
    and not numbers[at.position].is_finite()
    and (every i in 0..at.position { numbers[i].is_finite() })
    and 0 <= at.red < size
    and 0 <= at.green < size
    and 0 <= at.blue < size
    and at.position / 3 == at.red + at.green * size + at.blue * size * size
}

// Makes a table of colors that the library has worked out itself.
pub fn Table.of_colors(size: TableSize, colors: [Rgb]) -> Table {
  proved require colors.size == size * size * size, every color in colors { color.is_finite() }

  Table { size, entries: colors.map(color => [color.r, color.g, color.b, 0.0]) }
}

// Returns the number of points on a side.
export fn Table.side(self) -> Int {
  claim result == @size

  @size
}

// Returns the color at each grid point, with red changing fastest and blue slowest.
export fn Table.colors(self) -> List<Rgb> {
  claim result.size == @size * @size * @size
  claim every i, color in result { identical(color, color_of(@entries[i])) }

  @entries.map(entry => color_of(entry))
}
