// Follows the stream, and keeps each shot with the settings that were in force for it. Coordinates
// are worked out afterwards, since a later message can still change a shot's settings.

import ./messages { Message, Reading, Reference, Station }
import ./units { Length, Units }
import ./words { MessageNumber }

// A value, and the line of the message that gave it.
pub data Sourced<T> { value: T, line: Size }

pub data Settings {
  units: Sourced<Units>? = none,
  station: Sourced<Station>? = none,
  reference: Sourced<Reference>? = none,
  pole: Sourced<Length>? = none,
}

// Tells one setting-up of the instrument from another. It's 0 before the first.
fn Settings.setup(self) -> Size { @station?.line else 0 }

spec fn has_no_stale_direction(settings: Settings) -> Bool {
  if settings.reference is some(reference) { settings.setup() < reference.line } else { true }
}

pub data Source { line: Size, number: MessageNumber, text: Text }
pub data Shot { source: Source, point: Sourced<Text>, reading: Reading, settings: Settings }

pub type Survey {
  pub readonly settings: Settings = Settings {},
  pub readonly shots: List<Shot> = [],
  setup_start: Size = 0,  // the index of the first shot since the instrument last moved
}
  // No direction that was recorded before a move is used after it.
  claim has_no_stale_direction(@settings)
  claim every shot in @shots { has_no_stale_direction(shot.settings) }

  claim @setup_start <= @shots.size
  claim every i in 0..@setup_start { @shots[i].settings.setup() < @settings.setup() }
  claim every i in @setup_start..@shots.size { @shots[i].settings.setup() == @settings.setup() }

pub table Refusal | message: LogLine {
  no_station      | "a reference direction needs a station"
  mark_at_station | "the reference mark is at the station, so it gives no direction"
}

pub Refusal is Shown {
  fn text(self) -> LogLine { @message }
}

pub fn Survey.new() -> Survey { Survey {} }

fn Survey.move_to(edit self, station: Sourced<Station>) {
  require station.line > @settings.setup()

  @settings.station = station
  @settings.reference = none
  @setup_start = @shots.size
}

fn check_reference(reference: Reference, station: Station?) {
  from = station else fail Refusal.no_station
  if reference.target == :mark(from.east, from.north) { fail Refusal.mark_at_station }
}

fn Survey.orient(edit self, reference: Sourced<Reference>) {
  require reference.line > @settings.setup()

  // It reaches the shots that were waiting at this station, and no others.
  claim @shots.size == old @shots.size
  claim every i, before in old @shots {
    is_waiting = before.settings.reference is none and before.settings.setup() == @settings.setup()
    if succeeds and is_waiting {
      @shots[i] == Shot { ..before, settings: Settings { ..before.settings, reference } }
    } else {
      @shots[i] == before
    }
  }

  check_reference(reference.value, @settings.station?.value)
  for i in @setup_start..@shots.size {
    if @shots[i].settings.reference is none { @shots[i].settings.reference = reference }
  }

  @settings.reference = reference
}

fn Survey.record(edit self, source: Source, point: Str, reading: Reading) {
  // A shot takes the settings in force, and replaces no other, whatever its number.
  claim @shots.size == old @shots.size + 1 and @shots[..old @shots.size] == old @shots
  claim @shots.last() is some(shot) and shot.settings == @settings and shot.point.value == point

  @shots.push(Shot {
    source,
    point: Sourced { value: point, line: source.line },
    reading,
    settings: @settings,
  })
}

fn Survey.apply(edit self, source: Source, message: Message) {
  require source.line > @settings.setup()

  // A shot that has its direction is left alone by every later setting and shot.
  claim @shots.size >= old @shots.size
  claim every i, before in old @shots {
    if before.settings.reference is not none { @shots[i] == before }
  }

  line = source.line
  match message {
    :units(value) => @settings.units = Sourced { value, line }
    :station(value) => @move_to(Sourced { value, line })
    :reference(value) => @orient(Sourced { value, line })
    :pole(value) => @settings.pole = Sourced { value, line }
    :shot(point, reading, pole) => {
      if pole is some(value) { @settings.pole = Sourced { value, line } }
      @record(source, point, reading)
    }
  }
}

// Takes the stream's lines in order, numbered from 1.
pub fn Survey.read_line(edit self, line: Size, bytes: [u8]) {
  trimmed = bytes.trim()
  if trimmed.is_empty() or trimmed.starts_with("#") { return }

  text = trimmed.utf8() else fail words.WordError.not_ascii
  block = words.read_block(text)
  message = messages.read_message(block, @settings.units?.value)
  @apply(Source { line, number: block.number, text }, message)
}
