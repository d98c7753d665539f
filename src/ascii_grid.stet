// Reads the Esri ASCII grid format: lines of `name value`, and then heights in meters, row by row
// from the northwest corner.
import decimal
import ./grid { Coordinate, Extent, Frame, Grid, Height }

pub data Malformed { message: Text }

type Field = ncols | nrows | cellsize | xllcorner | yllcorner | xllcenter | yllcenter | nodata_value

type Header { values: Map<Field, Text> = Map() }

type ToMillimeter = Decimal(3)
type ToNanometer = Decimal(9)

// The format's mark for a missing reading, where the header gives no other.
const default_no_data = -9999.0

pub fn parse(text: Str) -> Grid {
  (header, body) = split_header(text.trim_prefix("\u{feff}"))
  frame = header.frame()
  no_data = header.no_data()
  var heights = List<Height?>()
  for word in body.words() {
    height = parse_height(word, no_data) catch e {
      (row, column) = (heights.size / frame.columns + 1, heights.size % frame.columns + 1)
      fail Malformed { message: "row {row}, column {column}: {e.message}" }
    }

    heights.push(height)
  }

  if heights.size != frame.cell_count() {
    expected = frame.cell_count().with_noun("cell")
    fail Malformed {
      message: "the header calls for {expected}, but the file has {heights.size.with_commas()}",
    }
  }

  Grid { frame, heights }
}

// Returns none for a missing reading.
fn parse_height(word: Str, no_data: F64?) -> Height? {
  if is_nan(word) { return none }
  meters = word.to_float() else fail Malformed { message: "{quoted(word)} isn't a number" }
  if no_data is some(mark) and is_mark(meters, mark) { return none }
  if to_centimeters(word) is some(rounded) and Height.of(rounded) is some(height) { return height }

  fail Malformed {
    message: "{quoted(word)} is neither a height on Earth in meters nor the NODATA_value",
  }
}

// Rounds to the nearest, and a half upward. It goes by the digits, since a float holds fewer places
// of a larger height, and so would round by the datum. Returns none if the number is far too large.
fn to_centimeters(meters: Str) -> Int? {
  number = try decimal.split(meters)
  var millimeters = 0, has_rest = false
  var digits_left = number.whole.size + number.exponent + 3  // Down to the millimeters.
  for digits in [number.whole, number.fraction] {
    for digit in digits.bytes {
      if digits_left <= 0 {
        has_rest = has_rest or digit != '0'
        continue
      }

      millimeters = try (try millimeters.checked_mul(10)).checked_add(digit - '0')
      digits_left -= 1
    }
  }

  if digits_left > 0 and millimeters > 0 {
    millimeters = try millimeters.checked_mul(try 10.checked_pow(digits_left))
  }

  rounded_down = if number.is_negative { -millimeters - Int(has_rest) } else { millimeters }
  (try rounded_down.checked_add(5)).floor_div(10)
}

// Heights are often kept as 32-bit floats, so the mark -999.9 may be printed as -999.9000244.
fn is_mark(meters: F64, mark: F64) -> Bool { meters.is_near(mark, mark.abs() * F32.epsilon()) }

fn is_nan(word: Str) -> Bool { word.trim_prefix("-").equals_no_case_ascii("nan") }

fn quoted(word: Str) -> Text { "\"{word.first_bytes(40)}\"" }

fn split_header(text: Str) -> (Header, Str) {
  var header = Header {}, rest = text
  loop {
    (line, after) = rest.trim_start().cut('\n')
    name = line.words().first() else break
    field = Field.from_name(name.lower_ascii()) else break
    if header.values.has(field) {
      fail Malformed { message: "the header gives {field.name} twice" }
    }

    header.values[field] = line.trim_prefix(name).trim()
    rest = after else ""
  }

  (header, rest)
}

fn Header.frame(self) -> Frame {
  (columns, rows) = (@count(:ncols), @count(:nrows))
  cell_size = @cell_size()
  west = @edge(:xllcorner, :xllcenter, cell_size)
  south = @edge(:yllcorner, :yllcenter, cell_size)
  Frame { columns, rows, cell_size, west, south }
}

fn Header.value(self, field: Field) -> Text {
  @values.get(field) else fail Malformed { message: "the header has no {field.name}" }
}

fn Header.number(self, field: Field) -> F64 {
  @value(field).to_float() else fail Malformed { message: "{field.name} isn't a number" }
}

fn Header.count(self, field: Field) -> Extent {
  count = @value(field).to_int()
    else fail Malformed { message: "{field.name} isn't a whole number" }
  Extent.of(count) else fail out_of_range(field)
}

// A rounded cell size would skew every volume, so this forgives only floating-point error, such as
// 0.099999999999 for 0.1.
fn Header.cell_size(self) -> Extent {
  meters = ToNanometer.from_float(@number(:cellsize), :half_up) else fail out_of_range(:cellsize)
  if meters.units % 10_000_000 != 0 {
    fail Malformed { message: "cellsize isn't a whole number of centimeters" }
  }

  Extent.of(meters.units / 10_000_000) else fail out_of_range(:cellsize)
}

// A header places the southwest cell by its corner or by its center.
fn Header.edge(self, corner: Field, center: Field, cell_size: Extent) -> Coordinate {
  if @values.has(corner) and @values.has(center) {
    fail Malformed { message: "the header gives both {corner.name} and {center.name}" }
  }

  if not @values.has(center) { return @coordinate(corner) }
  Coordinate.of(@coordinate(center) - cell_size * 5) else fail out_of_range(center)
}

fn Header.coordinate(self, field: Field) -> Coordinate {
  meters = ToMillimeter.from_float(@number(field), :half_up) else fail out_of_range(field)
  Coordinate.of(meters.units) else fail out_of_range(field)
}

// Returns none if the mark is NaN, which always stands for a missing reading.
fn Header.no_data(self) -> F64? {
  mark = @values.get(:nodata_value) else return default_no_data
  if is_nan(mark) { none } else { @number(:nodata_value) }
}

fn out_of_range(field: Field) -> Malformed { Malformed { message: "{field.name} is out of range" } }
