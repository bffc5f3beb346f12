import ./samples { gray, identity, rgb, table_of }
import ./stacks { flatten }

const never_give_up = F64.infinity()

test "an error between grid points is found" {
  // A straight line from black to white misses x * x by a quarter, halfway along.
  look = table_of(9, color => rgb(color.r, color.g * color.g, color.b))
  worst = worst_color([look], flatten([look], 2), never_give_up)
  expect worst.difference == 0.25
  expect (worst.color.g, worst.from_stack.g, worst.from_table.g) == (0.5, 0.25, 0.5)
}

test "one stray entry in the stack is found, at its full height" {
  stray = rgb(F32(3) / 7.0, F32(6) / 7.0, F32(1) / 7.0)
  spiked = table_of(8, color => if color == stray { rgb(0.0, 0.0, 1.0) } else { gray(0.0) })
  worst = worst_color([identity(), spiked], table_of(2, _ => gray(0.0)), 2.0)
  expect worst.color == stray
  expect worst.difference > 0.99999
}

test "giving up early still returns a color that's over the limit" {
  look = table_of(9, color => gray(color.g * color.g))
  expect 0.1 < worst_color([look], flatten([look], 2), 0.1).difference <= 0.25
}

test "the middles of a cell, of its faces and of its edges are checked" {
  (r, g, b) = (F32(each(2, 3)) / 6.0, F32(each(0, 1)) / 6.0, F32(each(5, 6)) / 6.0)
  expect checked_colors([], 4).any(set => {
    set is :grid(_) and List.filled_by(set.count(), i => set.color(i)).has(rgb(r, g, b))
  })
}
