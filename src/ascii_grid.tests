import decimal

const two_by_two = "ncols 2\nnrows 2\nxllcorner 100\nyllcorner -200.5\ncellsize 0.5\n"

fn refusal(text: Str) -> Text {
  _ = parse(text) catch e { return e.message }
  "accepted"
}

test "reads the frame, and the heights in centimeters" {
  expect parse("{two_by_two}1 2.5\n-0.07 1.2e2\n") == Grid {
    frame: Frame { columns: 2, rows: 2, cell_size: 50, west: 100_000, south: -200_500 },
    heights: [100, 250, -7, 12_000],
  }
}

test "reads a header as other programs spell it" {
  text = "\u{feff}NROWS\t1\r\nNCOLS  1\r\n\r\nXLLCENTER 10\r\nYLLCENTER 20\r\nCELLSIZE 0.249999999999\r\n 7"
  expect parse(text).frame
    == Frame { columns: 1, rows: 1, cell_size: 25, west: 9875, south: 19_875 }
}

test "a missing reading is none, and a reading of zero is ground" {
  expect parse("{two_by_two}-9999 0 NaN -9999.00").heights == [none, 0, none, none]
  expect parse("{two_by_two}NODATA_value 0\n0 0.001 0.0 1").heights == [none, 0, none, 100]
  expect parse("{two_by_two}NODATA_value nan\nnan 0 -nan 1").heights == [none, 0, none, 100]
  lowest = "-3.4028234663852886e+38"
  expect parse("{two_by_two}NODATA_value {lowest}\n1 {lowest} 1 1").heights == [100, none, 100, 100]
}

test "a mark that was stored in single precision is still a missing reading" {
  expect parse("{two_by_two}NODATA_value -999.9\n1 -999.9000244140625 1 1").heights
    == [100, none, 100, 100]
  expect parse("{two_by_two}NODATA_value -3.4028234663852886e+38\n1 -3.4028235e+38 1 1").heights
    == [100, none, 100, 100]
}

type InnerHeight = Height where it.abs() < grid.max_height

// The ways that a program may print a number, before and after keeping it as a 32-bit float.
fn spellings(number: Str) -> List<Text> {
  single = number.to_f32() else panic("not a number")
  [number, "{single}", "{F64(single)}", single.to_fixed(20)]
}

test "any mark is missing at any precision, and a centimeter from it is ground" (
  mark: InnerHeight,
) {
  (below, above) = (decimal.text(mark - 1, 2), decimal.text(mark + 1, 2))
  for declared in spellings(decimal.text(mark, 2)) {
    for stored in spellings(decimal.text(mark, 2)) {
      expect parse("{two_by_two}NODATA_value {declared}\n{stored} {below} {above} nan").heights
        == [none, Height(mark - 1), Height(mark + 1), none]
    }
  }
}

test "every height reads back exactly" (height: Height) {
  expect parse_height(decimal.text(height, 2), none) == height
}

test "finer heights round to the nearest centimeter, and halves upward" {
  for millimeters in 0..20_000 {
    expect parse_height(decimal.text(millimeters, 3), none) == (millimeters + 5) / 10
    expect parse_height(decimal.text(-millimeters, 3), none) == -((millimeters + 4) / 10)
  }

  expect parse_height("312.339996337890625", none) == 31_234
}

test "a height rounds the same way however it's spelled" {
  expect parse_height(each("-.125", "-125e-3", "-0.00125E+2", "-000.125000000000000000000"), none)
    == -12
  expect parse_height(each("+12.", "12e0", "0.012e3", "1200e-2"), none) == 1200
  expect parse_height(each("-0", "0e99999999999999999999", "-1e-99999999999999999999"), none) == 0
}

test "a height is refused once it rounds past the limit, however large it is" {
  expect parse("{two_by_two}9000.0049 -9000.005 0 0").heights == [900_000, -900_000, 0, 0]
  word = each("9000.005", "-9000.0051", "9223372036854775.807", "-9223372036854775.8071", "1e16")
  expect refusal("{two_by_two}{word} 1 1 1").ends_with("nor the NODATA_value")
}

test "a map coordinate's half millimeter rounds away from zero" {
  frame = parse("ncols 1\nnrows 1\nxllcorner -0.0015\nyllcorner 0.0015\ncellsize 1\n0").frame
  expect (frame.west, frame.south) == (-2, 2)
}

test "a mark that the header doesn't declare is refused, and not taken for ground" {
  mark = each("9999", "-32768", "-3.4e38")
  expect refusal("{two_by_two}1 1 {mark} 1")
    == "row 2, column 1: \"{mark}\" is neither a height on Earth in meters nor the NODATA_value"
}

test "a damaged file is refused with the reason" {
  expect refusal("") == "the header has no ncols"
  expect refusal("{two_by_two}1 2 3") == "the header calls for 4 cells, but the file has 3"
  expect refusal("{two_by_two}1 2 3 4 5") == "the header calls for 4 cells, but the file has 5"
  expect refusal("{two_by_two}1 2,5 3 4") == "row 1, column 2: \"2,5\" isn't a number"
  expect refusal("{two_by_two}ncols 2") == "the header gives ncols twice"
  expect refusal("{two_by_two}xllcenter 2") == "the header gives both xllcorner and xllcenter"
  expect refusal("{two_by_two}nodata_value x") == "nodata_value isn't a number"
  expect refusal(two_by_two.replace("nrows 2", "nrows 0")) == "nrows is out of range"
  expect refusal(two_by_two.replace("nrows 2", "nrows 2.5")) == "nrows isn't a whole number"
  expect refusal(two_by_two.replace("size 0.5", "size -1")) == "cellsize is out of range"
  expect refusal(two_by_two.replace("size 0.5", "size 0.3048"))
    == "cellsize isn't a whole number of centimeters"
  expect refusal(two_by_two.replace("100", "1e300")) == "xllcorner is out of range"
}

test "no damage to a file makes the reader panic" (position: u8, new_byte: u8?) {
  var bytes = copy "{two_by_two}NODATA_value -1\n1 -1\n3.25 4e1\n".bytes
  at = Int(position) % bytes.size
  if new_byte is some(byte) { bytes[at] = byte } else { bytes.truncate(at) }
  _ = refusal(bytes.utf8_lossy())
}

// The fraction of a centimeter is a half, or is off it by any power of ten that fits.
test "a height rounds the same way at any datum, however many places it has" (height: InnerHeight) {
  (places, nudge) = (each(3..=18), each(-1, 0, 1))
  centimeter = i128(10.pow(places - 2))
  for floor in [-13, -1, 0, 12, 10_012, Int(height)] {
    word = decimal.text(floor * centimeter + centimeter / 2 + nudge, places)
    expect parse_height(word, none) == Height(if nudge < 0 { floor } else { floor + 1 })
  }
}
