// Writes streams for the tests, in whole metres and gon. A message's number is left as NNNN, and
// `stream` fills in its line number.

import csv
import ./survey { Survey }

pub fn metres(index: Int, count: Int) -> Text {
  "{index}...0{if count < 0 { "-" } else { "+" }}{(count.abs() * 1000).zero_pad(8)}"
}

pub fn gon(index: Int, count: Int) -> Text { "{index}...2+{(count * 100_000).zero_pad(8)}" }

// The station is 50 m up, and the instrument is 2 m above that.
pub fn station(east: Int, north: Int) -> Text {
  "11NNNN+S {metres(84, east)} {metres(85, north)} {metres(86, 50)} {metres(88, 2)}"
}

pub fn reference(bearing: Int) -> Text { "41NNNN+REF {gon(21, 0)} {gon(44, bearing)}" }
pub fn pole(height: Int) -> Text { "41NNNN+POLE {metres(87, height)}" }
pub fn begin(plot: Str) -> Text { "41NNNN+BEGIN 42....+{plot}" }
pub fn use(point: Str) -> Text { "41NNNN+USE 11....+{point}" }
pub fn close() -> Text { "41NNNN+CLOSE" }

pub fn shot(point: Str, circle: Int = 0, distance: Int = 10, zenith: Int = 100) -> Text {
  "11NNNN+{point} {gon(21, circle)} {gon(22, zenith)} {metres(31, distance)}"
}

pub fn correction(code: Str, first: Int, last: Int? = none, rest: Str = "") -> Text {
  end = if last is some(number) { " 43....+{number.zero_pad(8)}" } else { "" }
  "41NNNN+{code} 42....+{first.zero_pad(8)}{end} {rest}"
}

pub fn numbered(number: Int, message: Str) -> Text { message.replace("NNNN", number.zero_pad(4)) }

pub fn stream(messages: [Text]) -> Text {
  var text = ""
  for at, message in messages { text.add("{numbered(at + 1, message)}\n") }

  text
}

pub fn surveyed(messages: [Text]) -> Survey {
  var survey = Survey.new()
  text = stream(messages)
  for at, line in text.lines() { survey.read_line(at + 1, line) }
  survey
}

// Gives the named cells of each row of a table, joined by |.
pub fn columns(text: Str, names: Str) -> List<Text> {
  var reader = csv.named_reader(text, ','), rows = List<Text>()
  while reader.next() {
    rows.push(names.words().map(name => reader.get(name) else panic("no such column")).join("|"))
  }

  rows
}
