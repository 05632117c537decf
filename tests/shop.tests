// The keys of the shop that several tests' rows are about.

import combos { Column, whole_number }

pub const sizes: List<Text> = ["XS", "S", "M", "L", "XL", "XXL"]

pub fn columns() -> List<Column<Text>> {
  [Column.listed("size", sizes), Column.plain("color"), Column.numbered("warehouse", whole_number)]
}

// The numbers from one to the other, including both.
pub fn counted(from: Int, to: Int) -> List<Text> {
  List.filled_by(to - from + 1, n => "{from + n}")
}
