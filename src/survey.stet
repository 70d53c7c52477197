// Follows the stream, and keeps each shot with the settings that were in force for it. Coordinates
// are worked out afterwards, since a later message can still change a shot's settings.

part survey/numbering, survey/settings, survey/corrections

import ./messages { Change, Correction, Message, PlotCode, Reading, Reference, Station }
import ./units { Length, Metres, Units }
import ./words { MessageNumber, message_numbers }

// A value, and the line of the message that gave it.
pub data Sourced<T> { value: T, line: Size }

pub data Source { line: Size, serial: Serial, text: Text }

// A USE is kept as a shot with no reading, since outlines and corrections count it among the shots.
// Its settings only say where in the stream it came.
pub data Shot {
  source: Source,
  point: Sourced<Text>,
  reading: Reading?,
  settings: Settings,
  is_void: Bool = false,
  correction_lines: List<Size> = [],
}

pub fn Shot.is_use(self) -> Bool { @reading is none }

pub data PlotMarker { code: PlotCode, line: Size, shots_before: Size }

pub type Survey {
  pub readonly settings: Settings = Settings {},
  pub readonly shots: List<Shot> = [],
  pub readonly plot_markers: List<PlotMarker> = [],
  pub readonly orientations: List<Orientation> = [],
  pub readonly breaks: List<Break> = [],
  setup_start: Size = 0,       // the index of the first shot since the instrument last moved
  serial: Serial = Serial {},  // of the latest message, of any kind
  line: Size = 0,              // of that message too, and 0 before the first
}
  // No direction that was recorded before a move is used after it.
  claim has_no_stale_direction(@settings)
  claim every shot in @shots { has_no_stale_direction(shot.settings) }

  claim @setup_start <= @shots.size
  claim every i in 0..@setup_start { @shots[i].settings.setup() < @settings.setup() }
  claim every i in @setup_start..@shots.size { @shots[i].settings.setup() == @settings.setup() }

  // Once a direction is in force, no shot at this station is waiting for one.
  claim every i in @setup_start..@shots.size {
    @settings.reference is none or @shots[i].settings.reference is not none
  }

  claim is_in_order(@shots)
  claim every shot in @shots { shot.source.serial <= @serial }
  claim @serial.round >= 0 and every shot in @shots { shot.source.serial.round >= 0 }

  // No two shots got their point numbers on one line, so it's always clear which had a number
  // first.
  claim every shot in @shots { shot.point.line <= @line }
  claim every j in 0..@shots.size {
    every i in 0..j { @shots[i].point.line != @shots[j].point.line }
  }

  // The BEGINs and CLOSEs are in line order, so a line's plot can be found by binary search.
  claim every marker in @plot_markers { marker.line <= @line }
  claim every j in 0..@plot_markers.size {
    every i in 0..j { @plot_markers[i].line < @plot_markers[j].line }
  }

spec fn is_in_order(shots: [Shot]) -> Bool {
  every j in 0..shots.size {
    every i in 0..j {
      shots[i].source.serial <= shots[j].source.serial
        and shots[i].settings.setup() <= shots[j].settings.setup()
    }
  }
}

pub type Refusal =
  | no_station
  | mark_at_station
  | in_earlier_job(MessageNumber)
  | no_such_shot(MessageNumber)
  | sent_twice(MessageNumber)
  | backwards
  | ends_at_use(MessageNumber)
  | spans_a_move

pub Refusal is Shown {
  fn text(self) -> LogLine {
    match self {
      :no_station => "a reference direction needs a station"
      :mark_at_station => "the reference mark is at the station, so it gives no direction"
      :in_earlier_job(number) =>
        "counting back from this message's number, {number} is in an earlier job"
      :no_such_shot(number) => "counting back from this message's number, {number} isn't a shot"
      :sent_twice(number) => "two shots in a row have the message number {number}"
      :backwards => "the correction's first shot comes after its last"
      :ends_at_use(number) => "message {number} is a USE, which has no pole height or direction"
      :spans_a_move => "one direction can't cover shots from before and after a move"
    }
  }
}

pub fn Survey.new() -> Survey {
  claim result.line == 0 and result.breaks.is_empty()

  Survey {}
}

// Whether this is the latest message, and it hasn't named a shot yet.
spec fn Survey.is_new(self, source: Source) -> Bool {
  source.serial == @serial
    and source.line == @line
    and every shot in @shots { shot.point.line < source.line }
}

fn Survey.record(edit self, source: Source, point: Str, reading: Reading?) {
  proved require @is_new(source)

  // A shot takes the settings in force, and replaces no other, whatever its number.
  claim @shots.size == old @shots.size + 1 and @shots[..old @shots.size] == old @shots
  claim @shots.last() is some(shot) and shot.settings == @settings and shot.point.value == point

  @shots.push(Shot {
    source,
    point: Sourced { value: point, line: source.line },
    reading,
    settings: @settings,
  })
}

spec fn is_acceptable(before: Survey, source: Source, message: Message) -> Bool {
  match message {
    :reference(reference) => gives_direction(reference, before.settings)
    :correction(correction) => is_sound(before.shots, source, correction)
    else => true
  }
}

// All that a message does to the settings and the shots.
spec fn is_applied(before: Survey, after: Survey, source: Source, message: Message) -> Bool {
  settings = settings_after(before.settings, source.line, message)
  if after.settings != settings or after.serial != source.serial { return false }

  match message {
    :shot(value, reading, _) => after.shots
      == before.shots
        + [Shot { source, point: Sourced { value, line: source.line }, reading, settings }]
    :use(value) => after.shots
      == before.shots
        + [Shot { source, point: Sourced { value, line: source.line }, reading: none, settings }]
    :reference(_) => after.shots.size == before.shots.size and every i, shot in before.shots {
      if is_waiting(shot, settings) {
        after.shots[i]
          == Shot { ..shot, settings: Settings { ..shot.settings, reference: settings.reference } }
      } else {
        after.shots[i] == shot
      }
    }
    :correction(correction) => after.shots.size == before.shots.size
      and every i, shot in before.shots {
        if is_covered(shot, source, correction) {
          is_corrected(shot, after.shots[i], source.line, correction.change)
        } else {
          after.shots[i] == shot
        }
      }
    :units(_) | :station(_) | :pole(_) | :plot(_) => after.shots == before.shots
  }
}

fn Survey.apply(edit self, source: Source, message: Message) {
  require source.line > @settings.setup(), source.line > @line, source.serial >= @serial
  proved require source.serial.round >= 0

  claim if succeeds { is_applied(old self, self, source, message) }
  claim if fails { @settings == old @settings and @shots == old @shots }
  claim succeeds == is_acceptable(old self, source, message)
  claim @serial == source.serial and @line == source.line
  claim has_noted_break(old self, self, source.line, source.serial.number)

  // A shot that has its direction is changed by nothing but a correction.
  claim @shots.size >= old @shots.size
  claim every i, before in old @shots {
    if before.settings.reference is not none and message is not :correction(_) {
      @shots[i] == before
    }
  }

  // A move takes effect at once, and leaves no direction in force.
  claim if message is :station(value) {
    @settings.station == Sourced { value, line: source.line } and @settings.reference is none
  } else {
    @settings.station == old @settings.station
  }

  @count(source)
  line = source.line
  match message {
    :units(value) => @settings.units = Sourced { value, line }
    :station(value) => @move_to(Sourced { value, line })
    :reference(value) => @orient(Sourced { value, line })
    :pole(value) => @settings.pole = Sourced { value, line }
    :plot(code) => @plot_markers.push(PlotMarker { code, line, shots_before: @shots.size })
    :correction(correction) => @correct(source, correction)
    :use(point) => @record(source, point, none)
    :shot(point, reading, pole) => {
      if pole is some(value) { @settings.pole = Sourced { value, line } }
      @record(source, point, reading)
    }
  }
}

pub fn is_ignored(line: [u8]) -> Bool { line.trim().is_empty() or line.trim().starts_with("#") }

// Takes the stream's lines in order, numbered from 1.
pub fn Survey.read_line(edit self, line: Size, bytes: [u8]) {
  // No message alters what was measured, or where from, or brings a void shot back.
  claim @shots.size >= old @shots.size
  claim every i, before in old @shots {
    after = @shots[i]
    after.source == before.source
      and after.reading == before.reading
      and after.settings.units == before.settings.units
      and after.settings.station == before.settings.station
      and (after.is_void or not before.is_void)
  }

  // No correction changes a shot of another job. Only a REF can, if the shot was waiting for one.
  claim every i, before in old @shots {
    if before.source.serial.job != @serial.job and @shots[i] != before {
      is_waiting(before, @settings)
        and @shots[i] == Shot {
          ..before,
          settings: Settings { ..before.settings, reference: @settings.reference },
        }
    }
  }

  // A line that's accepted is blank, or a comment, or is read in the units in force and acted on.
  claim if is_ignored(bytes) {
    succeeds and self == old self
  } else if succeeds {
    bytes.trim().utf8() is some(text)
      and words.read_block(text) returns block
      and messages.read_message(block, (old @settings).units?.value) returns message
      and is_applied(old self, self, Source { line, serial: @serial, text }, message)
      and is_next(old @serial, @serial, block.number)
  }

  // Every break in the numbers is noted, and nothing else is.
  claim if succeeds and not is_ignored(bytes) {
    @line == line and line > 0 and has_noted_break(old self, self, line, @serial.number)
  }

  // A line that can be read is refused only for an unsound correction, or a REF with no direction.
  claim if not is_ignored(bytes)
      and bytes.trim().utf8() is some(text)
      and words.read_block(text) returns block
      and messages.read_message(block, (old @settings).units?.value) returns message {
    is_next(old @serial, @serial, block.number)
      and succeeds == is_acceptable(old self, Source { line, serial: @serial, text }, message)
  }

  if is_ignored(bytes) { return }

  text = bytes.trim().utf8() else fail words.WordError.not_ascii
  block = words.read_block(text)
  message = messages.read_message(block, @settings.units?.value)
  @apply(Source { line, serial: @serial.followed_by(block.number), text }, message)
}
