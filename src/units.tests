fn length(word: Str, units: Units? = none) -> Length {
  read_length(words.read_block("110001+A 31...{word}"), 31, units)
}

fn angle(word: Str, units: Units? = none) -> Angle {
  read_angle(words.read_block("110001+A 21...{word}"), 21, units)
}

const feet_and_degrees = Units { length: :feet, angle: :degrees }

test "each unit of length" {
  word = each("0+00030480", "1+00100000", "6+00304800", "7+01000000", "8+03048000")
  expect length(word) == 30.48
}

test "a right angle in each unit" {
  expect angle(each("2+10000000", "3+09000000", "4+09000000", "5+16000000")) == full_turn / 4
}

test "10 degrees, 30 minutes and 22.5 seconds are 10.50625 degrees" {
  expect angle("4+01030225") == angle("3+01050625")
}

test "the units in force are for words that name none" {
  expect length(".-00001000", feet_and_degrees) == -0.3048
  expect length("0+00001000", feet_and_degrees) == 1
  expect angle(".+18000000", feet_and_degrees) == full_turn / 2
  expect angle("2+20000000", feet_and_degrees) == full_turn / 2
}

test "a unit is never guessed" {
  expect length(".+00001000") fails ValueError { index: 31, fault: :no_unit }
  expect angle(".+00001000") fails ValueError { index: 21, fault: :no_unit }
  expect length("2+00001000", feet_and_degrees) fails ValueError { index: 31, fault: :not_a_length }
  expect angle("0+00001000", feet_and_degrees) fails ValueError { index: 21, fault: :not_an_angle }
}

test "an angle is on the circle" {
  expect angle(each("2+40000000", "3+36000000", "4+36000000", "5+64000000")) == full_turn
  word = each("2+40000001", "3-00000001", "4-00000001", "4+01060000", "4+01000600", "4+36000001")
  expect angle(word) fails ValueError { index: 21, fault: :out_of_range }
}

test "a length that no map holds is refused" {
  line = "*110001+A 31..00+{each("9999999999999999", "0001000000000001")}"
  expect read_length(words.read_block(line), 31, none) fails ValueError {
    index: 31,
    fault: :out_of_range,
  }
}
