import ./units { full_turn }
import ./words { WordError }

const metres_and_gon = Units { length: :metres, angle: :gon }

fn message(line: Str) -> Message { read_message(words.read_block(line), metres_and_gon) }

test "the settings" {
  expect message("410001+000UNITS 42....+000000FT 43....+DMS")
    == :units(Units { length: :feet, angle: :sexagesimal })
  expect message("410001+POLE 87....+00001800") == :pole(1.8)
  expect message("110001+S1 84....+01000000 85....-00002000 88....+00001500")
    == :station(Station { east: 1000, north: -2, height: none, instrument_height: 1.5 })
}

test "a reference is a bearing or a known mark, and not both" {
  expect message("410001+REF 21....+00000000 44....+10000000")
    == :reference(Reference { circle: 0, target: :bearing(full_turn / 4) })
  expect message("410001+REF 21....+20000000 81....+00001000 82....+00002000")
    == :reference(Reference { circle: full_turn / 2, target: :mark(1, 2) })
  expect message(
    "410001+REF 21....+00000000 44....+10000000 81....+00001000"
  ) fails MessageError.stray_word(81)
  expect message("410001+REF 21....+00000000") fails WordError.missing(44)
}

const shot = "110001+007 21....+00000000 22....+10000000 31....+00025000"
const reading = Reading { circle: 0, zenith: full_turn / 4, distance: 25 }

test "a shot may carry a pole height, remarks and the instrument's own results" {
  expect message(shot) == :shot("007", reading, none)
  expect message("{shot} 87....+00002000") == :shot("007", reading, 2)
  expect message("{shot} 51....+0012+000 71....+STONE 81....+00000001")
    == :shot("007", reading, none)
}

test "what can't be understood is refused" {
  expect message("{shot} 67....+00002000") fails MessageError.stray_word(67)
  expect message(shot.replace("31....+", "31....-")) fails MessageError.negative(31)
  expect message(shot.replace("+007", "-007")) fails MessageError.negative(11)
  expect message("110001+7 21....+00000000 22....+10000000") fails WordError.missing(31)
  expect message("110001+S1 85....+00000000") fails WordError.missing(84)
  expect message("410001+RFE") fails MessageError.unknown_code("RFE")
  expect message("410001+UNITS 42....+GON 43....+M") fails MessageError.unknown_unit("GON")
  expect message("870001+00001500") fails MessageError.unknown_start
}
