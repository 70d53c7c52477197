// Works out what a line's words tell us.

import system
import ./units {
  Angle, AngleUnit, Length, LengthUnit, Units, is_angle, is_length, read_angle, read_length,
}
import ./words { Block, Index, MessageNumber }

pub const point_word = 11
const circle_word = 21
const zenith_word = 22
const distance_word = 31
const code_word = 41
const first_argument_word = 42
const second_argument_word = 43
const bearing_word = 44
pub const east_word = 81
pub const north_word = 82
pub const height_word = 83
const station_east_word = 84
const station_north_word = 85
const station_height_word = 86
const pole_word = 87
const instrument_height_word = 88

pub data Station { east: Length, north: Length, height: Length?, instrument_height: Length? }

// What the horizontal circle read while the instrument looked in a known direction.
pub data Reference { circle: Angle, target: Target }
pub type Target = bearing(Angle) | mark(east: Length, north: Length)

// The distance is along the line of sight, and is 0 if the instrument didn't measure it.
pub data Reading { circle: Angle, zenith: Angle, distance: Length }

pub type Change = pole(Length) | reference(Reference) | rename(Text) | void

// Covers the shots from one message number to another, with both ends.
pub data Correction { first: MessageNumber, last: MessageNumber, change: Change }
  where first == last or change is not :rename(_)

pub type PlotCode = begin(Text) | close

pub type Message =
  | units(Units)
  | station(Station)
  | reference(Reference)
  | pole(Length)
  | shot(point: Text, reading: Reading, pole: Length?)
  | use(point: Text)
  | correction(Correction)
  | plot(PlotCode)

pub type MessageError =
  | unknown_start
  | unknown_code(Text)
  | unknown_unit(Text)
  | stray_word(Index)
  | negative(Index)
  | not_a_message_number(Index)

pub MessageError is Shown {
  fn text(self) -> LogLine {
    match self {
      :unknown_start => "a message begins with word 11 or word 41"
      :unknown_code(code) => "there's no code {system.unquoted_line(code)}"
      :unknown_unit(unit) => "{system.unquoted_line(unit)} isn't a unit that can go there"
      :stray_word(index) => "word {index} doesn't belong in this message"
      :negative(index) => "word {index} can't be negative"
      :not_a_message_number(index) => "word {index} should be a message number, from 0 to 9999"
    }
  }
}

// Words that any message may carry, and that change no coordinate.
table is_informational(index: Index) -> Bool {
  12..=19 => true  // serial number, date and time
  51..=59 => true  // constants that the instrument has already applied
  71..=79 => true  // remarks
  else    => false
}

// A shot may carry the instrument's own results. They know nothing of later messages, so we don't
// use them.
const derived_words: List<Index> = [32, 33, east_word, north_word, height_word]

// Refuses any other word, since it may be a pole height or the like with a damaged index.
fn allow_only(block: Block, allowed: [Index]) {
  for word in block.words[1..] {
    if not allowed.has(word.index) and not is_informational(word.index) {
      fail MessageError.stray_word(word.index)
    }
  }
}

fn check_name(block: Block, index: Index) {
  if block.word(index).is_negative { fail MessageError.negative(index) }
}

fn read_name(block: Block, index: Index) -> Text {
  check_name(block, index)
  block.word(index).value
}

fn read_keyword(block: Block, index: Index) -> Str {
  check_name(block, index)
  block.keyword(index)
}

fn read_optional_length(block: Block, index: Index, in_force: Units?) -> Length? {
  if block.has(index) { read_length(block, index, in_force) } else { none }
}

fn read_units(block: Block) -> Units {
  allow_only(block, [first_argument_word, second_argument_word])
  length_name = read_keyword(block, first_argument_word)
  angle_name = read_keyword(block, second_argument_word)
  length = LengthUnit.all.first_where(unit => unit.keyword == length_name)
    else fail MessageError.unknown_unit(length_name)
  angle = AngleUnit.all.first_where(unit => unit.keyword == angle_name)
    else fail MessageError.unknown_unit(angle_name)
  Units { length, angle }
}

fn read_station(block: Block, in_force: Units?) -> Station {
  allow_only(block, [
    station_east_word,
    station_north_word,
    station_height_word,
    instrument_height_word,
  ])
  check_name(block, point_word)
  Station {
    east: read_length(block, station_east_word, in_force),
    north: read_length(block, station_north_word, in_force),
    height: read_optional_length(block, station_height_word, in_force),
    instrument_height: read_optional_length(block, instrument_height_word, in_force),
  }
}

fn target_words(block: Block) -> List<Index> {
  if block.has(bearing_word) { [bearing_word] } else { [east_word, north_word] }
}

fn read_reference(block: Block, in_force: Units?) -> Reference {
  target: Target = if block.has(east_word) or block.has(north_word) {
    :mark(read_length(block, east_word, in_force), read_length(block, north_word, in_force))
  } else {
    :bearing(read_angle(block, bearing_word, in_force))
  }

  Reference { circle: read_angle(block, circle_word, in_force), target }
}

fn read_shot(block: Block, in_force: Units?) -> Message {
  allow_only(block, derived_words + [circle_word, zenith_word, distance_word, pole_word])
  reading = Reading {
    circle: read_angle(block, circle_word, in_force),
    zenith: read_angle(block, zenith_word, in_force),
    distance: read_length(block, distance_word, in_force),
  }

  if reading.distance < 0 { fail MessageError.negative(distance_word) }
  :shot(read_name(block, point_word), reading, read_optional_length(block, pole_word, in_force))
}

fn read_correction_end(block: Block, index: Index) -> MessageNumber {
  MessageNumber.of(block.integer(index)) else fail MessageError.not_a_message_number(index)
}

const span_words: List<Index> = [first_argument_word, second_argument_word]

fn read_correction(block: Block, change: Change) -> Message {
  first = read_correction_end(block, first_argument_word)
  last = if block.has(second_argument_word) {
    read_correction_end(block, second_argument_word)
  } else {
    first
  }

  :correction(Correction { first, last, change })
}

fn read_code(block: Block, in_force: Units?) -> Message {
  match read_keyword(block, code_word) {
    "UNITS" => :units(read_units(block))
    "REF" => {
      allow_only(block, target_words(block) + [circle_word])
      :reference(read_reference(block, in_force))
    }
    "POLE" => {
      allow_only(block, [pole_word])
      :pole(read_length(block, pole_word, in_force))
    }
    "BEGIN" => {
      allow_only(block, [first_argument_word])
      :plot(:begin(read_name(block, first_argument_word)))
    }
    "CLOSE" => {
      allow_only(block, [])
      :plot(:close)
    }
    "USE" => {
      allow_only(block, [point_word])
      :use(read_name(block, point_word))
    }
    "FIXPOLE" => {
      allow_only(block, span_words + [pole_word])
      read_correction(block, :pole(read_length(block, pole_word, in_force)))
    }
    "FIXREF" => {
      allow_only(block, span_words + target_words(block) + [circle_word])
      read_correction(block, :reference(read_reference(block, in_force)))
    }
    "RENAME" => {
      allow_only(block, [first_argument_word, point_word])
      read_correction(block, :rename(read_name(block, point_word)))
    }
    "VOID" => {
      allow_only(block, span_words)
      read_correction(block, :void)
    }
    else => fail MessageError.unknown_code(block.word(code_word).value)
  }
}

spec fn is_optional_length(block: Block, index: Index, in_force: Units?, length: Length?) -> Bool {
  if length is some(known) {
    is_length(block, index, in_force, known)
  } else {
    not block.has(index)
  }
}

spec fn is_reference(block: Block, in_force: Units?, reference: Reference) -> Bool {
  is_angle(block, 21, in_force, reference.circle) and match reference.target {
    :bearing(bearing) => is_angle(block, 44, in_force, bearing)
    :mark(east, north) =>
      is_length(block, 81, in_force, east) and is_length(block, 82, in_force, north)
  }
}

spec fn is_name(block: Block, index: Index, name: Str) -> Bool {
  block.word(index) returns word and word.value == name
}

// Whether each value comes from the word that README.md gives for it, in the right unit.
spec fn has_values_of(message: Message, block: Block, in_force: Units?) -> Bool {
  match message {
    :station(station) => is_length(block, 84, in_force, station.east)
      and is_length(block, 85, in_force, station.north)
      and is_optional_length(block, 86, in_force, station.height)
      and is_optional_length(block, 88, in_force, station.instrument_height)
    :reference(reference) => is_reference(block, in_force, reference)
    :pole(height) => is_length(block, 87, in_force, height)
    :shot(point, reading, pole) => is_name(block, 11, point)
      and is_angle(block, 21, in_force, reading.circle)
      and is_angle(block, 22, in_force, reading.zenith)
      and is_length(block, 31, in_force, reading.distance)
      and is_optional_length(block, 87, in_force, pole)
    :use(point) => is_name(block, 11, point)
    :correction(correction) => block.integer(42) returns first
      and correction.first == first
      and if block.has(43) {
        block.integer(43) returns last and correction.last == last
      } else {
        correction.last == first
      }
      and match correction.change {
        :pole(height) => is_length(block, 87, in_force, height)
        :reference(reference) => is_reference(block, in_force, reference)
        :rename(point) => is_name(block, 11, point)
        :void => true
      }
    :plot(:begin(plot)) => is_name(block, 42, plot)
    :plot(:close) | :units(_) => true
  }
}

pub fn read_message(block: Block, in_force: Units?) -> Message {
  claim if succeeds { has_values_of(result, block, in_force) }

  first = block.words[0].index
  if first == code_word { return read_code(block, in_force) }
  if first != point_word { fail MessageError.unknown_start }
  if block.has(station_east_word) or block.has(station_north_word) {
    return :station(read_station(block, in_force))
  }

  read_shot(block, in_force)
}
