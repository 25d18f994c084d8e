// The mountainside: a grid of plots, with the pikas' dens and a stream that they can't cross.

pub const columns = 96
pub const rows = 40
pub const plot_count = columns * rows
pub const den_count = 20

// How many plots a pika will go from its den.
pub const range = 12

// Plots are numbered as a page is read, from the top of the slope to the trees.
pub type Plot = Int where 0 <= it < plot_count
pub type Den = Int where 0 <= it < den_count

pub fn row_of(plot: Plot) -> Int { plot / columns }

pub fn column_of(plot: Plot) -> Int { plot % columns }

pub fn plot_at(column: Int, row: Int) -> Plot? {
  if 0 <= column < columns and 0 <= row < rows { Plot(row * columns + column) } else { none }
}

// The column and the row of each den's door.
const doors: [(Int, Int); den_count] = [
  (9, 7), (26, 5), (42, 8), (66, 6), (85, 8), (17, 16), (34, 17), (59, 16), (75, 15), (89, 19),
  (7, 24), (23, 26), (38, 27), (58, 25), (74, 24), (87, 30), (12, 34), (29, 35), (52, 34), (69, 33),
]

pub fn door_of(den: Den) -> Plot {
  (column, row) = doors[den]
  plot_at(column, row) else panic("a den is off the slope")
}

// The stream's column at any height. The picture draws it from this too.
pub fn stream_at(row: F32) -> F32 { 55.0 - row * 0.35 + (row * 0.28).sin() * 3.0 }

const stream_columns: List<Int> =
  List.filled_by(rows, row => stream_at(F32(row)).round().to_int_clamped())

pub fn is_west_of_stream(plot: Plot) -> Bool { column_of(plot) < stream_columns[row_of(plot)] }

pub fn is_in_stream(plot: Plot) -> Bool {
  (column_of(plot) - stream_columns[row_of(plot)]).abs() <= 1
}

// Nothing grows in the stream, or in the boulders round a den.
pub fn is_fertile(plot: Plot) -> Bool {
  not is_in_stream(plot)
    and not doors.any(((column, row)) => is_rocky(column_of(plot) - column, row_of(plot) - row))
}

// The boulders lie in an oval whose middle is a row above the door.
fn is_rocky(across: Int, down: Int) -> Bool { across * across + 2 * (down + 1) * (down + 1) < 28 }

pub fn distance_squared(a: Plot, b: Plot) -> Int {
  (across, down) = (column_of(a) - column_of(b), row_of(a) - row_of(b))
  across * across + down * down
}

pub fn plots_near(center: Plot, radius: Int) -> List<Plot> {
  claim every plot in 0..plot_count {
    if is_within(plot, center, radius) { result.has(plot) }
  }

  var found = List<Plot>()
  for down in -radius..radius + 1 {
    invariant every plot in 0..plot_count {
      if is_within(plot, center, radius) and row_of(plot) - row_of(center) < down {
        found.has(plot)
      }
    }

    for across in -radius..radius + 1 {
      invariant every plot in 0..plot_count {
        is_done = row_of(plot) - row_of(center) < down
          or (row_of(plot) - row_of(center) == down
            and column_of(plot) - column_of(center) < across)
        if is_within(plot, center, radius) and is_done { found.has(plot) }
      }

      plot = plot_at(column_of(center) + across, row_of(center) + down) else continue
      if distance_squared(center, plot) <= radius * radius { found.push(plot) }
    }
  }

  found
}

spec fn is_within(plot: Plot, center: Plot, radius: Int) -> Bool {
  (across, down) = (column_of(plot) - column_of(center), row_of(plot) - row_of(center))
  radius >= 0 and across * across + down * down <= radius * radius
}

// The snow covers every row above `snow_row`. A pika whose door it covers stays in.
pub fn is_snowed(plot: Plot, snow_row: Int) -> Bool { row_of(plot) < snow_row }

pub fn is_reachable(plot: Plot, door: Plot, snow_row: Int) -> Bool {
  // Other claims rest on this one, so it's written in the README's terms.
  spec across = plot % columns - door % columns
  spec down = plot / columns - door / columns
  spec is_near = across * across + down * down <= 12 * 12
  spec is_clear = plot >= snow_row * columns and door >= snow_row * columns
  claim result == (is_near and is_clear and is_west_of_stream(plot) == is_west_of_stream(door))

  distance_squared(door, plot) <= range * range
    and is_west_of_stream(plot) == is_west_of_stream(door)
    and not is_snowed(plot, snow_row)
    and not is_snowed(door, snow_row)
}
