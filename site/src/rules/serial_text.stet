// Serial ranges as people write them, such as "1000–1299, 1450, 3000 onward".
import ./bulletin { Serial, SerialRange }

pub fn write(ranges: [SerialRange]) -> Text { ranges.map(write_range).join(", ") }

fn write_range(range: SerialRange) -> Text {
  last = range.last else return "{range.first} onward"
  if last == range.first { "{last}" } else { "{range.first}–{last}" }
}

// A comma counts only if a space follows it. Otherwise "1,000-1,499" would pass for three ranges.
pub fn read(text: Str) -> List<SerialRange>? {
  var ranges = List<SerialRange>()
  if text.is_blank() { return ranges }
  plain = text.replace("–", "-").replace(", ", ";")
  for piece in plain.split(';') { ranges.push(try read_range(piece)) }

  ranges
}

fn read_range(text: Str) -> SerialRange? {
  if text.trim().strip_suffix("onward") is some(number) {
    return SerialRange { first: try read_serial(number), last: none }
  }

  (start, rest) = text.cut('-')
  first = try read_serial(start)
  end = rest else return SerialRange { first, last: first }
  if end.is_blank() { return SerialRange { first, last: none } }
  last = try read_serial(end)
  if first <= last { SerialRange { first, last } } else { none }
}

fn read_serial(text: Str) -> Serial? { Serial.of(try text.trim().parse_digits(10)) }
