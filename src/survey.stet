// Follows the stream, and keeps each shot with the settings that were in force for it. Coordinates
// are worked out afterwards, since a later message can still change a shot's settings.

part survey/numbering, survey/settings

import ./messages { Change, Correction, Message, PlotCode, Reading, Reference, Station }
import ./units { Length, Metres, Units }
import ./words { MessageNumber, message_numbers }

// A value, and the line of the message that gave it.
pub data Sourced<T> { value: T, line: Size }

fn Serial.back_to(self, number: MessageNumber) -> Serial {
  if number <= @number { return Serial { ..self, number } }
  if @round == 0 and @job > 0 { fail Refusal.in_earlier_job(number) }
  Serial { ..self, round: @round - 1, number }
}

pub data Source { line: Size, serial: Serial, text: Text }

// A USE is kept as a shot with no reading, since outlines and corrections count it among the shots.
// Its settings only say where in the stream it came.
pub data Shot {
  source: Source,
  point: Sourced<Text>,
  reading: Reading?,
  settings: Settings,
  is_void: Bool = false,
  correction_lines: List<Size> = [],
}

pub fn Shot.is_use(self) -> Bool { @reading is none }

pub data PlotMarker { code: PlotCode, line: Size, shots_before: Size }

pub type Survey {
  pub readonly settings: Settings = Settings {},
  pub readonly shots: List<Shot> = [],
  pub readonly plot_markers: List<PlotMarker> = [],
  pub readonly orientations: List<Orientation> = [],
  pub readonly breaks: List<Break> = [],
  setup_start: Size = 0,       // the index of the first shot since the instrument last moved
  serial: Serial = Serial {},  // of the latest message, of any kind
  line: Size = 0,              // of that message too, and 0 before the first
}
  // No direction that was recorded before a move is used after it.
  claim has_no_stale_direction(@settings)
  claim every shot in @shots { has_no_stale_direction(shot.settings) }

  claim @setup_start <= @shots.size
  claim every i in 0..@setup_start { @shots[i].settings.setup() < @settings.setup() }
  claim every i in @setup_start..@shots.size { @shots[i].settings.setup() == @settings.setup() }

  // Once a direction is in force, no shot at this station is waiting for one.
  claim every i in @setup_start..@shots.size {
    @settings.reference is none or @shots[i].settings.reference is not none
  }

  claim is_in_order(@shots)
  claim every shot in @shots { shot.source.serial <= @serial }
  claim @serial.round >= 0 and every shot in @shots { shot.source.serial.round >= 0 }

  // No two shots got their point numbers on one line, so it's always clear which had a number
  // first.
  claim every shot in @shots { shot.point.line <= @line }
  claim every j in 0..@shots.size {
    every i in 0..j { @shots[i].point.line != @shots[j].point.line }
  }

  // The BEGINs and CLOSEs are in line order, so a line's plot can be found by binary search.
  claim every marker in @plot_markers { marker.line <= @line }
  claim every j in 0..@plot_markers.size {
    every i in 0..j { @plot_markers[i].line < @plot_markers[j].line }
  }

spec fn is_in_order(shots: [Shot]) -> Bool {
  every j in 0..shots.size {
    every i in 0..j {
      shots[i].source.serial <= shots[j].source.serial
        and shots[i].settings.setup() <= shots[j].settings.setup()
    }
  }
}

pub type Refusal =
  | no_station
  | mark_at_station
  | in_earlier_job(MessageNumber)
  | no_such_shot(MessageNumber)
  | sent_twice(MessageNumber)
  | backwards
  | ends_at_use(MessageNumber)
  | spans_a_move

pub Refusal is Shown {
  fn text(self) -> LogLine {
    match self {
      :no_station => "a reference direction needs a station"
      :mark_at_station => "the reference mark is at the station, so it gives no direction"
      :in_earlier_job(number) =>
        "counting back from this message's number, {number} is in an earlier job"
      :no_such_shot(number) => "counting back from this message's number, {number} isn't a shot"
      :sent_twice(number) => "two shots in a row have the message number {number}"
      :backwards => "the correction's first shot comes after its last"
      :ends_at_use(number) => "message {number} is a USE, which has no pole height or direction"
      :spans_a_move => "one direction can't cover shots from before and after a move"
    }
  }
}

pub fn Survey.new() -> Survey {
  claim result.line == 0 and result.breaks.is_empty()

  Survey {}
}

// Whether this is the latest message, and it hasn't named a shot yet.
spec fn Survey.is_new(self, source: Source) -> Bool {
  source.serial == @serial
    and source.line == @line
    and every shot in @shots { shot.point.line < source.line }
}

fn Survey.record(edit self, source: Source, point: Str, reading: Reading?) {
  proved require @is_new(source)

  // A shot takes the settings in force, and replaces no other, whatever its number.
  claim @shots.size == old @shots.size + 1 and @shots[..old @shots.size] == old @shots
  claim @shots.last() is some(shot) and shot.settings == @settings and shot.point.value == point

  @shots.push(Shot {
    source,
    point: Sourced { value: point, line: source.line },
    reading,
    settings: @settings,
  })
}

fn find_shot(shots: [Shot], wanted: Serial) -> Size {
  proved require is_in_order(shots)

  claim if succeeds {
    result < shots.size
      and shots[result].source.serial == wanted
      and (result == 0 or shots[result - 1].source.serial.number != wanted.number)
      and every i in 0..result { shots[i].source.serial < wanted }
      and every i in result + 1..shots.size { shots[i].source.serial > wanted }
  }

  claim every at in 0..shots.size {
    if shots[at].source.serial == wanted
        and (at == 0 or shots[at - 1].source.serial.number != wanted.number)
        and (at + 1 == shots.size or shots[at + 1].source.serial != wanted) {
      succeeds
    }
  }

  at = shots.partition_point(shot => shot.source.serial <= wanted) - 1
  if at < 0 or shots[at].source.serial != wanted { fail Refusal.no_such_shot(wanted.number) }
  if at > 0 and shots[at - 1].source.serial.number == wanted.number {
    fail Refusal.sent_twice(wanted.number)
  }

  at
}

spec fn is_latest(shots: [Shot], at: Int, number: Int) -> Bool {
  0 <= at < shots.size
    and shots[at].source.serial.number == number
    and every i in at + 1..shots.size { shots[i].source.serial.number != number }
}

spec fn is_in_job_of(shot: Shot, source: Source) -> Bool {
  shot.source.serial.job == source.serial.job
}

// How many messages a shot of the same job came before `source`, counting those that were lost.
spec fn age(shot: Shot, source: Source) -> Int {
  rounds = source.serial.round - shot.source.serial.round
  rounds * 10_000 + source.serial.number - shot.source.serial.number
}

// The same for the message that `source` names by its number, which is at most 9,999 back.
spec fn named_age(number: Int, source: Source) -> Int {
  (source.serial.number - number).floor_mod(10_000)
}

// Whether a correction in `source` that gives this message number means this shot.
spec fn is_referred_to(shot: Shot, source: Source, number: Int) -> Bool {
  is_in_job_of(shot, source) and age(shot, source) == named_age(number, source)
}

spec fn can_take(shot: Shot, change: Change) -> Bool {
  shot.reading is not none or change is :void | :rename(_)
}

spec fn is_covered(shot: Shot, source: Source, correction: Correction) -> Bool {
  is_in_job_of(shot, source)
    and can_take(shot, correction.change)
    and named_age(correction.last, source)
      <= age(shot, source)
      <= named_age(correction.first, source)
}

spec fn is_corrected(before: Shot, after: Shot, line: Size, change: Change) -> Bool {
  changed = match change {
    :pole(value) => Shot {
      ..before,
      settings: Settings { ..before.settings, pole: Sourced { value, line } },
    }
    :reference(value) => Shot {
      ..before,
      settings: Settings { ..before.settings, reference: Sourced { value, line } },
    }
    :rename(value) => Shot {
      ..before,
      point: Sourced {
        value,
        line: if value == before.point.value { before.point.line } else { line },
      },
    }
    :void => Shot { ..before, is_void: true }
  }

  after == Shot { ..changed, correction_lines: after.correction_lines }
    and after.correction_lines == before.correction_lines + [line]
}

// Whether `number` names the shot at `at`, and leaves no doubt.
spec fn is_end(shots: [Shot], at: Int, source: Source, number: Int) -> Bool {
  0 <= at < shots.size
    and is_referred_to(shots[at], source, number)
    and (at == 0 or shots[at - 1].source.serial.number != number)
    and (at + 1 == shots.size or shots[at + 1].source.serial != shots[at].source.serial)
}

spec fn suits(change: Change, first: Settings, last: Settings) -> Bool {
  :reference(reference) = change else return true
  first.setup() == last.setup() and gives_direction(reference, first)
}

spec fn is_sound(shots: [Shot], source: Source, correction: Correction) -> Bool {
  any j in 0..shots.size {
    any i in 0..j + 1 {
      is_end(shots, i, source, correction.first)
        and is_end(shots, j, source, correction.last)
        and can_take(shots[i], correction.change)
        and can_take(shots[j], correction.change)
        and suits(correction.change, shots[i].settings, shots[j].settings)
    }
  }
}

fn passes_over(change: Change, shot: Shot) -> Bool {
  shot.is_use() and change is :pole(_) | :reference(_)
}

fn Shot.correct(edit self, line: Size, change: Change) {
  @correction_lines.push(line)
  match change {
    :pole(value) => @settings.pole = Sourced { value, line }
    :reference(value) => @settings.reference = Sourced { value, line }
    // The line decides which corner had a number first, so it stays if the number does.
    :rename(value) => if value != @point.value { @point = Sourced { value, line } }
    :void => @is_void = true
  }
}

fn Survey.correct(edit self, source: Source, correction: Correction) {
  require source.line > @settings.setup()
  proved require @is_new(source)

  // Neither the shots outside the two that it names nor those still to come are affected.
  claim @settings == old @settings and @shots.size == old @shots.size
  claim if fails { @shots == old @shots }
  claim every end in 0..@shots.size {
    if is_latest(old @shots, end, correction.first) {
      every i in 0..end { @shots[i] == (old @shots)[i] }
    }
  }

  claim every end in 0..@shots.size {
    if is_latest(old @shots, end, correction.last) {
      every i in end + 1..@shots.size { @shots[i] == (old @shots)[i] }
    }
  }

  // Both ends are shots of the round that it counts back to, and it reaches nothing beyond them.
  claim if succeeds {
    (old @shots).any(shot => is_referred_to(shot, source, correction.first))
      and (old @shots).any(shot => is_referred_to(shot, source, correction.last))
  }

  claim every i, before in old @shots {
    if not is_covered(before, source, correction) { @shots[i] == before }
  }

  // It makes its change, and no other, to every shot that it covers.
  claim every i, before in old @shots {
    if succeeds and is_covered(before, source, correction) {
      is_corrected(before, @shots[i], source.line, correction.change)
    }
  }

  // One direction is never given to the shots of two stations.
  claim if succeeds and correction.change is :reference(_) {
    every one in old @shots {
      every other in old @shots {
        if is_covered(one, source, correction) and is_covered(other, source, correction) {
          one.settings.setup() == other.settings.setup()
        }
      }
    }
  }

  claim succeeds == is_sound(old @shots, source, correction)

  // An end in an earlier job is the reason to give, whatever is wrong with the other.
  from = source.serial.back_to(correction.first)
  to = source.serial.back_to(correction.last)
  first = find_shot(@shots, from)
  last = find_shot(@shots, to)
  if first > last { fail Refusal.backwards }
  if passes_over(correction.change, @shots[first]) { fail Refusal.ends_at_use(correction.first) }
  if passes_over(correction.change, @shots[last]) { fail Refusal.ends_at_use(correction.last) }
  if correction.change is :reference(reference) {
    settings = @shots[first].settings
    if settings.setup() != @shots[last].settings.setup() { fail Refusal.spans_a_move }
    check_reference(reference, settings.station?.value)
  }

  for i in first..last + 1 {
    if passes_over(correction.change, @shots[i]) { continue }
    @shots[i].correct(source.line, correction.change)
  }
}

spec fn is_acceptable(before: Survey, source: Source, message: Message) -> Bool {
  match message {
    :reference(reference) => gives_direction(reference, before.settings)
    :correction(correction) => is_sound(before.shots, source, correction)
    else => true
  }
}

// All that a message does to the settings and the shots.
spec fn is_applied(before: Survey, after: Survey, source: Source, message: Message) -> Bool {
  settings = settings_after(before.settings, source.line, message)
  if after.settings != settings or after.serial != source.serial { return false }

  match message {
    :shot(value, reading, _) => after.shots
      == before.shots
        + [Shot { source, point: Sourced { value, line: source.line }, reading, settings }]
    :use(value) => after.shots
      == before.shots
        + [Shot { source, point: Sourced { value, line: source.line }, reading: none, settings }]
    :reference(_) => after.shots.size == before.shots.size and every i, shot in before.shots {
      if is_waiting(shot, settings) {
        after.shots[i]
          == Shot { ..shot, settings: Settings { ..shot.settings, reference: settings.reference } }
      } else {
        after.shots[i] == shot
      }
    }
    :correction(correction) => after.shots.size == before.shots.size
      and every i, shot in before.shots {
        if is_covered(shot, source, correction) {
          is_corrected(shot, after.shots[i], source.line, correction.change)
        } else {
          after.shots[i] == shot
        }
      }
    :units(_) | :station(_) | :pole(_) | :plot(_) => after.shots == before.shots
  }
}

fn Survey.apply(edit self, source: Source, message: Message) {
  require source.line > @settings.setup(), source.line > @line, source.serial >= @serial
  proved require source.serial.round >= 0

  claim if succeeds { is_applied(old self, self, source, message) }
  claim if fails { @settings == old @settings and @shots == old @shots }
  claim succeeds == is_acceptable(old self, source, message)
  claim @serial == source.serial and @line == source.line
  claim has_noted_break(old self, self, source.line, source.serial.number)

  // A shot that has its direction is changed by nothing but a correction.
  claim @shots.size >= old @shots.size
  claim every i, before in old @shots {
    if before.settings.reference is not none and message is not :correction(_) {
      @shots[i] == before
    }
  }

  // A move takes effect at once, and leaves no direction in force.
  claim if message is :station(value) {
    @settings.station == Sourced { value, line: source.line } and @settings.reference is none
  } else {
    @settings.station == old @settings.station
  }

  @count(source)
  line = source.line
  match message {
    :units(value) => @settings.units = Sourced { value, line }
    :station(value) => @move_to(Sourced { value, line })
    :reference(value) => @orient(Sourced { value, line })
    :pole(value) => @settings.pole = Sourced { value, line }
    :plot(code) => @plot_markers.push(PlotMarker { code, line, shots_before: @shots.size })
    :correction(correction) => @correct(source, correction)
    :use(point) => @record(source, point, none)
    :shot(point, reading, pole) => {
      if pole is some(value) { @settings.pole = Sourced { value, line } }
      @record(source, point, reading)
    }
  }
}

pub fn is_ignored(line: [u8]) -> Bool { line.trim().is_empty() or line.trim().starts_with("#") }

// Takes the stream's lines in order, numbered from 1.
pub fn Survey.read_line(edit self, line: Size, bytes: [u8]) {
  // No message alters what was measured, or where from, or brings a void shot back.
  claim @shots.size >= old @shots.size
  claim every i, before in old @shots {
    after = @shots[i]
    after.source == before.source
      and after.reading == before.reading
      and after.settings.units == before.settings.units
      and after.settings.station == before.settings.station
      and (after.is_void or not before.is_void)
  }

  // No correction changes a shot of another job. Only a REF can, if the shot was waiting for one.
  claim every i, before in old @shots {
    if before.source.serial.job != @serial.job and @shots[i] != before {
      is_waiting(before, @settings)
        and @shots[i] == Shot {
          ..before,
          settings: Settings { ..before.settings, reference: @settings.reference },
        }
    }
  }

  // A line that's accepted is blank, or a comment, or is read in the units in force and acted on.
  claim if is_ignored(bytes) {
    succeeds and self == old self
  } else if succeeds {
    bytes.trim().utf8() is some(text)
      and words.read_block(text) returns block
      and messages.read_message(block, (old @settings).units?.value) returns message
      and is_applied(old self, self, Source { line, serial: @serial, text }, message)
      and is_next(old @serial, @serial, block.number)
  }

  // Every break in the numbers is noted, and nothing else is.
  claim if succeeds and not is_ignored(bytes) {
    @line == line and line > 0 and has_noted_break(old self, self, line, @serial.number)
  }

  // A line that can be read is refused only for an unsound correction, or a REF with no direction.
  claim if not is_ignored(bytes)
      and bytes.trim().utf8() is some(text)
      and words.read_block(text) returns block
      and messages.read_message(block, (old @settings).units?.value) returns message {
    is_next(old @serial, @serial, block.number)
      and succeeds == is_acceptable(old self, Source { line, serial: @serial, text }, message)
  }

  if is_ignored(bytes) { return }

  text = bytes.trim().utf8() else fail words.WordError.not_ascii
  block = words.read_block(text)
  message = messages.read_message(block, @settings.units?.value)
  @apply(Source { line, serial: @serial.followed_by(block.number), text }, message)
}
