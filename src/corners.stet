// What became of each shot, once the whole stream has been read.

import ./placing { Placement }
import ./survey { Shot, Survey }

pub data Corner {
  shot: read Shot,
  placement: Placement,
  repeats_line: Size?,  // where another corner got this point number first
}

// Something that the team should look at, though the output is still written.
pub data Warning { line: Size, text: Text }

spec fn is_named(shot: Shot, point: Str) -> Bool { not shot.is_void and shot.point.value == point }

// Gives the first line on which each point number was given to a shot that still has it. That may
// be the line of a RENAME, so renaming an old shot can't take a newer one's number away.
fn first_uses(shots: [Shot]) -> Map<Text, Size> {
  claim every shot in shots {
    shot.is_void or (result.get(shot.point.value) is some(line) and line <= shot.point.line)
  }

  claim every point, line in result {
    shots.any(shot => is_named(shot, point) and shot.point.line == line)
  }

  var lines = Map<Text, Size>()
  for shot in shots {
    if shot.is_void { continue }
    edit first = lines.get_or_insert(shot.point.value, shot.point.line)
    first = min(first, shot.point.line)
  }

  lines
}

fn earlier_use(shot: Shot, first_lines: Map<Text, Size>) -> Size? {
  if shot.is_void { return none }
  first = first_lines.get(shot.point.value) else panic("every number in use has a first use")
  if first < shot.point.line { first } else { none }
}

pub fn from_shots(shots: [Shot]) -> List<Corner> {
  // Every shot gets a corner of its own.
  claim result.size == shots.size
  claim every i, corner in result {
    corner.shot == shots[i] and corner.placement == placing.place(shots[i])
  }

  // It's marked as a repeat exactly when another had its number first.
  claim every i, shot in shots {
    (result[i].repeats_line is not none)
      == (not shot.is_void
        and shots.any(
          other => is_named(other, shot.point.value) and other.point.line < shot.point.line
        ))
  }

  first_lines = first_uses(shots)
  shots.map(shot => Corner {
    shot,
    placement: placing.place(shot),
    repeats_line: earlier_use(shot, first_lines),
  })
}

pub fn Corner.warnings(self) -> List<Warning> {
  claim result.is_empty() == (@placement is not :unplaced(_) and @repeats_line is none)

  // Neither warning hides the other.
  claim if @placement is :unplaced(_) and @repeats_line is not none { result.size == 2 }

  point = @shot.point.value
  var texts = List<Text>()
  if @placement is :unplaced(lack) { texts.push("point {point} is unplaced: {lack.message}") }
  if @repeats_line is some(line) {
    texts.push("point {point} repeats the number from line {line}, which keeps it")
  }

  texts.map(text => Warning { line: @shot.source.line, text })
}

// Of any two corners that have one number, at least one is marked as a repeat, and so is warned of.
pub proof fn no_repeat_is_silent(job: Survey, i: Size, j: Size) {
  require i < j < job.shots.size
  require not job.shots[i].is_void and is_named(job.shots[j], job.shots[i].point.value)

  claim if from_shots(job.shots) returns found {
    found[i].repeats_line is not none or found[j].repeats_line is not none
  }
}
