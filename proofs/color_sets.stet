// The proof that counting through a set gives all of its colors, and no others.

part of color_sets

pub proof fn gives_only_members(set: ColorSet, i: Size) {
  require i < set.count()

  claim set.has(set.color(i))
}

pub proof fn gives_every_member(set: ColorSet, color: Rgb) {
  require set.has(color)

  claim is_given(set, color)

  match set {
    :grid(size) => {
      prove every red in 0..size {
        every green in 0..size {
          every blue in 0..size {
            if identical(color, grid_point(size, red, green, blue)) { is_given(set, color) }
          }
        }
      } by {
        finds_grid_point(size, red, green, blue)
      }
    }
    :grays => {}
    :scattered => {
      prove every i in 0..262_144 { identical(set.color(i), r3_point(i)) }
    }
  }
}

pub spec fn is_given(set: ColorSet, color: Rgb) -> Bool {
  any i in 0..set.count() { identical(color, set.color(i)) }
}

pub proof fn finds_grid_point(size: GridSize, red: Int, green: Int, blue: Int) {
  require 0 <= red < size, 0 <= green < size, 0 <= blue < size

  spec at = red + green * size + blue * size * size
  claim 0 <= at < size * size * size
  claim identical(ColorSet.grid(size).color(at), grid_point(size, red, green, blue))

  prove at % size == red and at / size == green + blue * size
}
