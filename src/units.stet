// Writes measurements in meters. Nothing is rounded: an area or a volume gets as many decimal
// places as the size of the cells calls for.
import decimal
import ./grid { Frame }

pub fn meters(centimeters: Int) -> Text { decimal.text(centimeters, 2) }

pub fn square_meters(frame: Frame, cell_count: Int) -> Text {
  without_idle_places(frame, i128(cell_count) * frame.cell_area(), 4)
}

pub fn cubic_meters(frame: Frame, cubic_centimeters: i128) -> Text {
  without_idle_places(frame, cubic_centimeters, 6)
}

// Leaves out the decimal places that are zero in every multiple of the cell's area.
fn without_idle_places(frame: Frame, amount: i128, places: Int) -> Text {
  require amount % frame.cell_area() == 0

  idle = if frame.cell_size % 100 == 0 { 4 } else if frame.cell_size % 10 == 0 { 2 } else { 0 }
  decimal.text(amount / 10.pow(idle), places - idle)
}

// These give the center of a cell.
pub fn easting(frame: Frame, cell: Size) -> Text {
  decimal.text(frame.west + (10 * frame.column(cell) + 5) * frame.cell_size, 3)
}

pub fn northing(frame: Frame, cell: Size) -> Text {
  decimal.text(frame.south + (10 * (frame.rows - frame.row(cell)) - 5) * frame.cell_size, 3)
}

pub fn describe(frame: Frame) -> Text {
  corner = "{decimal.text(frame.west, 3)} E, {decimal.text(frame.south, 3)} N"
  "{frame.columns} x {frame.rows} cells of {meters(frame.cell_size)} m from {corner}"
}
