// A slow model of the rules, which calls none of the decoder. It keeps no state: for each shot, it
// searches the whole day for the messages that bear on it. An `at` is a line's index, from 0.

import math { pi }
import ./days { Direction, Fix, Length, Line, Name, Step, units_at }
import ./shapes { Spot }

fn indexes(day: [Line]) -> List<Int> { List.filled_by(day.size, at => at) }

fn latest(day: [Line], at: Int, is_wanted: fn(Step) -> Bool) -> Int? {
  day[..=at].find_last_where(line => is_wanted(line.step))
}

fn last_move(day: [Line], at: Int) -> Int? { latest(day, at, step => step is :move(_)) }

// The numbers of the message before this line's, and of its own.
fn number_step(day: [Line], at: Int) -> (Int, Int)? {
  if day[at].step is :comment(_) { return none }
  (try day[..at].last_where(line => line.step is not :comment(_))?.number, day[at].number)
}

// A number that's higher than the correction's own lies before the latest drop.
fn is_in_earlier_job(day: [Line], at: Int, number: Int) -> Bool {
  for i in reverse 0..at + 1 {
    if number_step(day, i) is some((before, after)) and after < before {
      return number > day[at].number and before != 9999
    }
  }

  false
}

// Counts back one message at a time, and through any that were lost.
fn named_shot(day: [Line], at: Int, number: Int) -> Int? {
  var later = day[at].number, left = (later - number).floor_mod(10_000)
  for i in reverse 0..at {
    if day[i].step is :comment(_) { continue }
    left -= (later - day[i].number).floor_mod(10_000)
    later = day[i].number
    if left == 0 and day[i].step.has_row() { return i }
  }

  none
}

fn nanometres(day: [Line], at: Int, length: Length) -> Int { length.nanometres(units_at(day, at)) }

fn direction_of(step: Step) -> Direction? {
  if step is :orient(direction) | :fix(:direction(direction), _, _) { direction } else { none }
}

fn pole_of(step: Step) -> Length? {
  match step {
    :pole(height) | :fix(:pole(height), _, _) => height
    :shoot(sight) => sight.pole
    else => none
  }
}

// How far east and north of a station a direction's mark is.
fn way_to_mark(day: [Line], move_at: Int, direction_at: Int) -> (Int, Int)? {
  :move(place) = day[move_at].step else panic("it's a move")
  some(:mark(east, north)) = direction_of(day[direction_at].step)?.target else return none
  (
    nanometres(day, direction_at, east) - nanometres(day, move_at, place.east),
    nanometres(day, direction_at, north) - nanometres(day, move_at, place.north),
  )
}

fn direction_refusal(day: [Line], move_at: Int?, direction_at: Int) -> Text? {
  known = move_at else return "a reference direction needs a station"
  (east, north) = try way_to_mark(day, known, direction_at)
  if max(east.abs(), north.abs()) >= 1_000_000 { return none }
  "the reference mark is at the station, so it gives no direction"
}

pub fn refusal(day: [Line], at: Int) -> Text? {
  if day[at].step is :orient(_) { return direction_refusal(day, last_move(day, at), at) }
  :fix(fix, first, last) = day[at].step else return none

  for number in [first, last] {
    if is_in_earlier_job(day, at, number) {
      return "counting back from this message's number, {number} is in an earlier job"
    }
  }

  var ends = List<Int>()
  for number in [first, last] {
    end = named_shot(day, at, number)
      else return "counting back from this message's number, {number} isn't a shot"
    if day[..end].last_where(line => line.step.has_row())?.number == number {
      return "two shots in a row have the message number {number}"
    }

    ends.push(end)
  }

  if ends[0] > ends[1] { return "the correction's first shot comes after its last" }
  if fix is :pole(_) | :direction(_)
      and ends.first_where(i => day[i].step is :use(_)) is some(end) {
    return "message {day[end].number} is a USE, which has no pole height or direction"
  }

  if fix is not :direction(_) { return none }
  if day[ends[0]..ends[1]].any(line => line.step is :move(_)) {
    return "one direction can't cover shots from before and after a move"
  }

  direction_refusal(day, last_move(day, ends[0]), at)
}

// The rest is for a day in which nothing is refused.

fn fixes_of(day: [Line], at: Int) -> List<(Int, Fix)> {
  indexes(day).filter_map(i => {
    :fix(fix, first, last) = day[i].step else return none
    if day[at].step is :use(_) and fix is :pole(_) | :direction(_) { return none }
    if (try named_shot(day, i, first)) <= at <= (try named_shot(day, i, last)) {
      (i, fix)
    } else {
      none
    }
  })
}

// Where a shot's settings come from.
data Sources { units: Int? = none, move: Int? = none, direction: Int? = none, pole: Int? = none }

fn sources_of(day: [Line], at: Int, fixes: [(Int, Fix)]) -> Sources {
  move = last_move(day, at)
  at_station = indexes(day).filter(i => day[i].step is :orient(_) and last_move(day, i) == move)
  Sources {
    units: latest(day, at, step => step is :units(_)),
    move,
    direction: fixes.last_where(((_, fix)) => fix is :direction(_)).map(((i, _)) => i)
      else at_station.filter(i => i < at).max()
      else at_station.min(),
    pole: fixes.last_where(((_, fix)) => fix is :pole(_)).map(((i, _)) => i)
      else latest(day, at, step => step is not :fix(_, _, _) and pole_of(step) is not none),
  }
}

// A tie goes to the even millimetre.
fn millimetres(origin: Int, offset: F64) -> Int {
  total = origin + (offset.round().to_int() else panic("it's small"))
  (below, rest) = (total.floor_div(1_000_000), total.floor_mod(1_000_000))
  if rest > 500_000 or (rest == 500_000 and below % 2 != 0) { below + 1 } else { below }
}

// Where the circle's zero points, anticlockwise from east.
fn circle_zero(day: [Line], move_at: Int, direction_at: Int) -> F64 {
  direction = direction_of(day[direction_at].step) else panic("it's a direction")
  sighted = match direction.target {
    :bearing(bearing) => pi / 2.0 - bearing.radians(units_at(day, direction_at))
    :mark(_, _) => {
      (east, north) = way_to_mark(day, move_at, direction_at) else panic("it's a mark")
      F64(north).atan2(F64(east))
    }
  }

  sighted + direction.circle.radians(units_at(day, direction_at))
}

// Its angles run anticlockwise from east, and up from the horizon, unlike the decoder's.
fn coordinates(day: [Line], at: Int, move_at: Int, direction_at: Int, pole_at: Int?) -> List<Int> {
  :shoot(sight) = day[at].step else panic("it's a shot")
  :move(place) = day[move_at].step else panic("it's a move")
  units = units_at(day, at)
  from_east = circle_zero(day, move_at, direction_at) - sight.circle.radians(units)
  elevation = pi / 2.0 - sight.zenith.radians(units)
  slope = F64(sight.distance.nanometres(units))
  var found: List<Int> = [
    millimetres(nanometres(day, move_at, place.east), slope * elevation.cos() * from_east.cos()),
    millimetres(nanometres(day, move_at, place.north), slope * elevation.cos() * from_east.sin()),
  ]
  if place.height is some(ground) and place.instrument is some(above) and pole_at is some(i) {
    pole = nanometres(day, i, pole_of(day[i].step) else panic("it's a pole height"))
    level = nanometres(day, move_at, ground) + nanometres(day, move_at, above) - pole
    found.push(millimetres(level, slope * elevation.sin()))
  }

  found
}

// `millimetres` has the east, north and height, as far as they're known.
data Row {
  at: Int,
  point: Name,
  named_at: Int,
  is_use: Bool,
  is_void: Bool,
  lack: Text? = none,
  millimetres: List<Int> = [],
  sources: Sources,
  fixed_at: List<Int>,
}

fn row_of(day: [Line], at: Int) -> Row? {
  (point, is_use) = match day[at].step {
    :shoot(sight) => (sight.name, false)
    :use(name) => (name, true)
    else => return none
  }

  fixes = fixes_of(day, at)
  var row = Row {
    at,
    point,
    named_at: at,
    is_use,
    is_void: fixes.any(((_, fix)) => fix is :void),
    sources: if is_use { Sources {} } else { sources_of(day, at, fixes) },
    fixed_at: fixes.map(((i, _)) => i),
  }

  for (i, fix) in fixes {
    if fix is :rename(name) and name != row.point {
      row.point = name
      row.named_at = i
    }
  }

  if row.is_void { return row }
  :shoot(sight) = day[at].step else return row
  move_at = row.sources.move else return Row { ..row, lack: "no station came before it" }
  direction_at = row.sources.direction
    else return Row { ..row, lack: "no reference direction was recorded at its station" }
  if sight.distance.size == 0 { return Row { ..row, lack: "its distance wasn't measured" } }
  Row { ..row, millimetres: coordinates(day, at, move_at, direction_at, row.sources.pole) }
}

fn Row.rivals(self, rows: [Row]) -> List<Row> {
  rows.filter(other => other.point == @point and not other.is_void and not other.is_use)
}

fn Row.after_sharing(self, rows: [Row]) -> Row {
  if @is_void or not @is_use { return self }
  rivals = @rivals(rows)
  holder = rivals.min_by(other => other.named_at)
    else return Row { ..self, lack: "no corner has that number" }
  if holder.lack is none { return Row { ..self, millimetres: holder.millimetres } }
  Row { ..self, lack: "the corner that has that number is unplaced" }
}

fn Row.repeats(self, rows: [Row]) -> Int? {
  if @is_void or (@is_use and @lack is not none) { return none }
  @rivals(rows).map(other => other.named_at).filter(at => @is_use or at < @named_at).min()
}

fn Row.status(self) -> Text {
  if @is_void { return "void" }
  if @lack is not none { "unplaced" } else if @is_use { "shared" } else { "placed" }
}

fn is_plot_code(step: Step) -> Bool { step is :begin(_) | :close }

fn Row.spot(self) -> Spot { (@millimetres[0], @millimetres[1]) }

fn Row.matches(self, other: Row) -> Bool {
  @point == other.point
    and @lack is none
    and other.lack is none
    and shapes.distance(@spot(), other.spot()) <= 100.0
}

fn boundary_of(take rows: List<Row>) -> List<Row> {
  var at = 1
  while at < rows.size {
    if rows[at].matches(rows[at - 1]) { rows.remove(at) } else { at += 1 }
  }

  if rows.size >= 2 and rows[0].matches(rows[rows.size - 1]) { rows.truncate(rows.size - 1) }
  rows
}

data Outline {
  plot: Name,
  corners: List<Int>,
  boundary: List<Row>,
  state: Text = "closed",
  problem: Text? = none,
}

fn outline_from(day: [Line], rows: [Row], at: Int) -> Outline? {
  :begin(plot) = day[at].step else return none
  end = indexes(day).first_where(i => i > at and is_plot_code(day[i].step)) else day.size
  corners = rows.filter(row => at < row.at < end and not row.is_void)
  whole = Outline { plot, corners: corners.map(row => row.at), boundary: boundary_of(corners) }
  if end == day.size or day[end].step is not :close {
    Outline { ..whole, state: "open", problem: "is never closed" }
  } else if Name.all.count(name => corners.any(row => row.point == name)) <= 2 {
    Outline { ..whole, state: "incomplete", problem: "has fewer than 3 corners" }
  } else if corners.any(row => row.millimetres.is_empty()) {
    Outline { ..whole, state: "incomplete", problem: "has an unplaced corner" }
  } else if shapes.is_crossed(whole.boundary.map(row => row.spot())) {
    Outline { ..whole, state: "crossed", problem: "crosses or touches itself" }
  } else {
    whole
  }
}

fn Row.plot_cells(self, day: [Line], rows: [Row]) -> Text? {
  outline = try outline_from(day, rows, try latest(day, @at, is_plot_code))
  "{outline.plot.spelling},{(try outline.corners.find(@at)) + 1},{outline.state}"
}

// Gives the plot that has lost this row's number to a VOID.
fn Row.left_out_of(self, day: [Line], rows: [Row]) -> Name? {
  if not @is_void or @is_use or @rivals(rows).is_empty() { return none }
  outline = try outline_from(day, rows, try latest(day, @at, is_plot_code))
  if rows.any(row => outline.corners.has(row.at) and row.point == @point) { return none }
  outline.plot
}

fn in_metres(count: Int) -> Text { (F64(count) / 1000.0).to_fixed(3) }
fn line_of(at: Int?) -> Text { at.map(known => "{known + 1}") else "" }

fn Row.csv(self, day: [Line], rows: [Row]) -> Text {
  var cells: List<Text> = [@point.spelling]
  for i in 0..3 {
    cells.push(@millimetres.get(i).map(count => in_metres(count)) else "")
  }

  cells.push(@status())
  cells.push(@plot_cells(day, rows) else ",,")
  lines: List<Int?> = [
    @repeats(rows),
    @at,
    @sources.units,
    @sources.move,
    @sources.direction,
    @sources.pole,
  ]
  cells += lines.map(at => line_of(at))
  cells.push(@fixed_at.map(at => line_of(at)).join(" "))
  cells.push(days.message(day, @at))
  cells.join(",") + "\n"
}

fn register_row(day: [Line], rows: [Row], at: Int) -> Text? {
  outline = try outline_from(day, rows, at)
  start = "{outline.plot.spelling},{outline.state}"
  points = outline.boundary.map(row => row.point.spelling).join(" ")
  if outline.problem is not none { return "{start},,,{points},,{at + 1}\n" }

  spots = outline.boundary.map(row => row.spot())
  area = (F64(shapes.area(spots)) / 100.0).to_fixed(2)
  sides = shapes.lengths(spots).map(length => in_metres(length)).join(" ")
  "{start},{area},{in_metres(shapes.lengths(spots).sum())},{points},{sides},{at + 1}\n"
}

fn is_shown(day: [Line], at: Int, only: Name?) -> Bool {
  plot = only else return true
  start = latest(day, at, step => step is :begin(_)) else return false
  day[start].step == :begin(plot) and not day[start..at].any(line => line.step is :close)
}

fn is_number_shown(day: [Line], rows: [Row], point: Name, only: Name?) -> Bool {
  rows.any(row => row.point == point and not row.is_void and is_shown(day, row.at, only))
}

fn follows_shown_plot(day: [Line], at: Int, only: Name?) -> Bool {
  is_shown(day, latest(day, at, step => step is :begin(_)) else at, only)
}

// Gives the earlier REF that the one on this line disagrees with.
fn disagreement(day: [Line], rows: [Row], at: Int) -> Int? {
  if day[at].step is not :orient(_) { return none }
  move = try last_move(day, at)
  shot = try rows.last_where(row => move < row.at < at and not row.is_void and not row.is_use)
  earlier = try shot.sources.direction
  if earlier >= at or day[earlier].step is not :orient(_) { return none }

  turn = circle_zero(day, move, at) - circle_zero(day, move, earlier)
  gon = turn.sin().atan2(turn.cos()).abs() * 200.0 / pi
  if gon > 0.050_000_001 { earlier } else { none }  // It's a float, and 0.05 itself is allowed.
}

fn warnings(day: [Line], rows: [Row], at: Int, only: Name?) -> List<Text> {
  var texts = List<Text>()
  if number_step(day, at) is some((before, number))
      and number != before + 1
      and (before, number) is not (9999, 0 | 1) {
    advice = "check for lost or resent lines, or a new job"
    texts.push("message {number} follows message {before}: {advice}")
  }

  if disagreement(day, rows, at) is some(earlier) {
    texts.push("this REF disagrees with the one on line {earlier + 1}, by more than 0.05 gon")
  }

  row_here = rows.first_where(row => row.at == at)
  if is_shown(day, at, only) and row_here is some(row) {
    point = row.point.spelling
    if row.lack is some(lack) { texts.push("point {point} is unplaced: {lack}") }
    if row.is_use and not row.is_void and row.plot_cells(day, rows) is none {
      texts.push("point {point} is used outside any outline")
    }

    if row.left_out_of(day, rows) is some(plot) {
      why = "this shot is void, but another has its number"
      texts.push("point {point} is left out of plot {plot.spelling}: {why}")
    }
  }

  if row_here is some(row)
      and not row.is_use
      and row.repeats(rows) is some(first)
      and is_number_shown(day, rows, row.point, only) {
    point = row.point.spelling
    texts.push("point {point} repeats the number from line {first + 1}, which keeps it")
  }

  if is_shown(day, at, only) and outline_from(day, rows, at) is some(outline) {
    plot = outline.plot.spelling
    if day[..at].find_where(line => line.step == :begin(outline.plot)) is some(first) {
      texts.push("plot {plot} repeats the name from line {first + 1}")
    }

    if outline.problem is some(problem) { texts.push("plot {plot} {problem}") }
  }

  if day[at].step is :close
      and follows_shown_plot(day, at, only)
      and day[..at].last_where(line => is_plot_code(line.step))?.step is not some(:begin(_)) {
    texts.push("there's no open plot to close")
  }

  texts
}

fn upload(rows: [Row]) -> Text {
  var text = ""
  shots = rows.filter(row => not row.is_use)
  for at, wanted in shots.filter(r => not r.millimetres.is_empty() and r.repeats(rows) is none) {
    text.add("11{(at + 1).zero_pad(4)}+{wanted.point.spelling}")
    for i, count in wanted.millimetres {
      text.add(" {81 + i}..10{if count < 0 { "-" } else { "+" }}{count.abs().zero_pad(8)}")
    }

    text.add("\r\n")
  }

  text
}

// `rows` is the table. Neither it nor the register has its header.
pub data Output { rows: Text, register: Text, warnings: Text, upload: Text }

pub fn output(day: [Line], only: Name? = none) -> Output? {
  if not day.any(line => line.step is :shoot(_)) { return none }
  unshared = indexes(day).filter_map(at => row_of(day, at))
  rows = unshared.map(row => row.after_sharing(unshared))
  shown = indexes(day).filter(at => is_shown(day, at, only))
  Output {
    rows: rows.filter(row => shown.has(row.at)).map(row => row.csv(day, rows)).join(""),
    register: shown.filter_map(at => register_row(day, rows, at)).join(""),
    warnings: indexes(day)
      .flat_map(at => warnings(day, rows, at, only).map(text => "line {at + 1}: {text}\n"))
      .join(""),
    upload: upload(rows),
  }
}
