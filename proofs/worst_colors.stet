// The proof that the sets which the code counts through hold just the checked colors.

part of worst_colors

proof fn member_is_genuine(stack: [Table], lut: Table, set: ColorSet, found: Comparison) {
  require checked_colors(stack, lut.size).has(set), is_from(stack, lut, set, found)

  claim is_genuine(stack, lut, found)

  prove every i in 0..set.count() { set.has(set.color(i)) } by {
    color_sets.gives_only_members(set, i)
  }
}

proof fn sets_cover_all(stack: [Table], lut: Table, sets: [ColorSet], limit: F64) {
  require sets.has(:scattered), sets.has(:grays), sets.has(:grid(2 * lut.size - 1))
  require every each in stack { sets.has(:grid(each.size)) }
  require every set in sets { is_within(stack, lut, set, 0, set.count(), limit) }

  claim keeps_look(stack, lut, limit)

  prove every set in sets {
    every color: Rgb {
      if set.has(color) { comparison_at(stack, lut, color).difference <= limit }
    }
  } by {
    color_sets.gives_every_member(set, color)
  }
}
