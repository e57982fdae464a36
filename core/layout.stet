// How a band of neighbouring diagonals is laid out in vectors, and its flags in words.
//
// A diagonal's *offset* is its place in the band, and a *lane* is a place in one vector. The band's
// covariances fill its vectors in order of offset.
//
// The vectors aren't all at one row of the table. Vector `staggered_rows * c + r` is `drop(r)` rows
// below the tile's own, and its lanes start `column_step * c` past the tile's first column.
// Staggering the rows like that gives each lane a diagonal of its own, and lets several vectors
// share each load, which would otherwise set the pace.

pub const lanes = 16
pub const staggered_rows = 4
pub const column_sets = 4
pub const vectors = staggered_rows * column_sets

// The number of diagonals in a band.
pub const width = vectors * lanes

// Each staggered row is `row_step` above the one before, so the first is `skew` below the last.
const row_step = lanes
pub const skew = (staggered_rows - 1) * row_step

// Each set of columns is `column_step` past the one before, and together they reach over `span`.
pub const column_step = staggered_rows * lanes
pub const span = (column_sets - 1) * column_step + lanes

// A tile's rows are screened in groups. A group has a flag for each offset, and a word for each
// vector.
pub const flags_per_word = lanes
pub const words_per_group = vectors

// How far a staggered row is below its tile's own.
pub inline fn drop(staggered_row: Size) -> Size {
  require staggered_row < staggered_rows

  skew - row_step * staggered_row
}

// The same for the row of the diagonal at this offset.
pub inline fn stagger(offset: Size) -> Size { drop(offset / lanes % staggered_rows) }

// The row at which a diagonal comes into the tile that starts at `row`. The claims use this and not
// `stagger`, so that they check it.
pub spec fn top(row: Int, offset: Int) -> Int {
  row + skew - offset / lanes % staggered_rows * row_step
}

expect width == 256 and skew == 48 and span == 208

test "each lane of each vector is on the diagonal of its own offset" (offset: u8) {
  (vector, lane) = (Int(offset) / lanes, Int(offset) % lanes)
  column = skew + column_step * (vector / staggered_rows) + lane
  expect column - stagger(offset) == offset
}
