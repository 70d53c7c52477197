// Writes the corners back in the instrument's words, for finding them again in the field.

import ./corners { Corner }
import ./messages { east_word, height_word, north_word, point_word }
import ./placing { Coordinate, Position }
import ./survey { Shot, Survey }
import ./words { Index, message_numbers, narrow_width, wide_width }

pub data Stake { point: Text, position: Position }

// An instrument finds a point by its number, so a repeat would hide or overwrite the first corner.
pub fn stakes(found: [Corner]) -> List<Stake> {
  claim every stake in result { found.any(corner => is_stake_for(stake, corner)) }
  claim every corner in found {
    if corner.placement is :placed(_) and corner.repeats_line is none {
      result.any(stake => is_stake_for(stake, corner))
    }
  }

  claim if has_one_holder_each(found) { has_no_number_twice(result) }

  found.filter_map(corner => {
    if corner.repeats_line is not none { return none }
    :placed(position) = corner.placement else return none
    Stake { point: corner.shot.point.value, position }
  })
}

spec fn is_stake_for(stake: Stake, corner: Corner) -> Bool {
  stake.point == corner.shot.point.value
    and corner.placement == :placed(stake.position)
    and corner.repeats_line is none
}

spec fn has_one_holder_each(found: [Corner]) -> Bool {
  every j in 0..found.size {
    every i in 0..j {
      found[i].shot.point.value != found[j].shot.point.value
        or found[i].placement is not :placed(_)
        or found[j].placement is not :placed(_)
        or found[i].repeats_line is not none
        or found[j].repeats_line is not none
    }
  }
}

spec fn has_no_number_twice(wanted: [Stake]) -> Bool {
  every j in 0..wanted.size {
    every i in 0..j { wanted[i].point != wanted[j].point }
  }
}

// The instrument is never given two positions for one number.
pub proof fn no_number_is_uploaded_twice(survey: Survey) {
  claim has_no_number_twice(stakes(corners.from_shots(survey.shots)))
}

// Whoever looks a number up is sent to the corner that had it first.
pub proof fn no_corner_is_replaced(shots: [Shot]) {
  claim every stake in stakes(corners.from_shots(shots)) {
    shots.any(
      shot => shot.point.value == stake.point
        and placing.place(shot) == :placed(stake.position)
        and shots.all(
          other => other.is_void
            or other.reading is none
            or other.point.value != stake.point
            or shot.point.line <= other.point.line
        )
    )
  }
}

// A shared corner's number is uploaded, with the very same position. By the claim above that none
// is uploaded twice, it has no other there.
pub proof fn shared_corners_match_the_upload(shots: [Shot]) {
  claim if corners.from_shots(shots) returns found and stakes(found) returns uploaded {
    every corner in found {
      if corner.placement is :shared(position, _) {
        uploaded.any(stake => stake.point == corner.shot.point.value and stake.position == position)
      }
    }
  }
}

fn line(number: Int, stake: Stake) -> Text {
  var values: List<(Index, Coordinate)> = [
    (east_word, stake.position.east),
    (north_word, stake.position.north),
  ]
  if stake.position.height is some(height) { values.push((height_word, height)) }

  is_wide = stake.point.size > narrow_width
    or values.any(((_, value)) => "{value.units.abs()}".size > narrow_width)
  (star, width) = if is_wide { ("*", wide_width) } else { ("", narrow_width) }

  // The point number isn't padded, since that would turn 7 and 07 into the same text.
  var text = "{star}{point_word}{(number % message_numbers).zero_pad(4)}+{stake.point}"
  for (index, value) in values {
    sign = if value < 0 { "-" } else { "+" }
    text.add(" {index}..10{sign}{value.units.abs().zero_pad(width)}")
  }

  text + "\r\n"
}

pub fn encode(wanted: [Stake]) -> Text {
  var text = ""
  for at, stake in wanted { text.add(line(at + 1, stake)) }
  text
}

// Whether a line is blank, or is readable and has only the words that an upload has.
pub fn could_contain(bytes: [u8]) -> Bool {
  text = bytes.trim().utf8() else return false
  if text.is_empty() { return true }
  block = words.read_block(text) catch _ { return false }
  block.words.all(word => [point_word, east_word, north_word, height_word].has(word.index))
}
