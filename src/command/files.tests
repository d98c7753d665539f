// Writes the command's input files on the simulated machine.
import decimal
import server/scenarios { write_file }
import ../grid { Grid, Height }

// A limit that's none is left out of the file.
pub fn write_limits(
  slope: Str = "3H:1V",
  cover: Int = 30,
  tolerance: Int? = none,
  spike_height: Int? = none,
  spike_area: Int? = none,
  noise_area: Int? = none,
  noise_depth: Int? = none,
  name: Str = "site",
) {
  var fields = "\"max_slope\": \"{slope}\", \"min_cover_cm\": {cover}"
  for (key, limit) in [
    ("tolerance_cm", tolerance),
    ("min_spike_height_cm", spike_height),
    ("max_spike_area_m2", spike_area),
    ("max_noise_area_m2", noise_area),
    ("max_noise_depth_cm", noise_depth),
  ] {
    if limit is some(given) { fields.add(", \"{key}\": {given}") }
  }

  write_file(name, "\{{fields}}")
}

// Every number is in meters, and is written just as it's spelled here.
pub fn write_grid(name: Str, rows: [Text], cell_size: Str = "1", corner: (Str, Str) = ("0", "0")) {
  size = "ncols {rows[0].words().count()}\nnrows {rows.size}"
  place = "xllcorner {corner.0}\nyllcorner {corner.1}\ncellsize {cell_size}"
  write_file(name, "{size}\n{place}\n{rows.join("\n")}\n")
}

// The rows of level ground.
pub fn level(columns: Int, rows: Int, height: Str) -> List<Text> {
  List.filled(rows, "{height} ".repeat(columns))
}

// Writes a grid that a test has worked out. `spell` is given each cell that has a reading, and its
// height.
pub fn write_sketch(name: Str, source: Grid, spell: fn(Size, Height) -> Text = in_meters) {
  frame = source.frame
  words = List.filled_by(frame.cell_count(), cell => {
    source.heights[cell].map(height => spell(cell, height)) else "nan"
  })

  rows = words.chunks(frame.columns).map(row => row.join(" "))
  (west, south) = (decimal.text(frame.west, 3), decimal.text(frame.south, 3))
  write_grid(name, rows, decimal.text(frame.cell_size, 2), (west, south))
}

pub fn in_meters(_cell: Size, height: Height) -> Text { decimal.text(height, 2) }
