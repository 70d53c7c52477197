test "a line is split into its number and its words" {
  block = read_block("110042+007A 21.322+10000000 84..10-00001500 ")
  expect block.number == 42
  expect block.word(11).value == "007A"
  expect block.word(21).unit == '2'
  expect block.integer(21) == 10_000_000
  expect block.integer(84) == -1500
  expect block.word(22) fails WordError.missing(22)
}

test "a star makes the values sixteen wide" {
  block = read_block("*110001+NORTH-FIELD/12 85..10+0000005400000123")
  expect block.word(11).value == "NORTH-FIELD/12"
  expect block.integer(85) == 5_400_000_123
}

expect read_block("410001+000UNITS").keyword(41) == "UNITS"
expect read_block("410001+UNITS").keyword(41) == "UNITS"
expect read_block("410001+UNITS0").keyword(41) == "UNITS0"

test "a number that lost a digit, or gained a letter or a sign, is refused" {
  value = each("0001500", "0000I500", "-0001500", "0001.500")
  expect read_block("110001+A 87..10+{value}").integer(87) fails WordError.not_a_number(87, 8)
}

test "a damaged word is refused" {
  word = each(
    "87..10+",
    "87..1+00001500",
    "8x..10+00001500",
    "87x.10+00001500",
    "87.x10+00001500",
    "87..10 00001500",
    "87..10=00001500",
    "87..10+000015000",
    "71....+X87..10+00001500",
  )
  expect read_block("110001+A {word}") fails WordError.malformed(2)
}

expect read_block("110001+A 110002+B") fails WordError.repeated(11)
expect read_block("11....+A") fails WordError.no_message_number
expect read_block("*") fails WordError.no_message_number
expect read_block("110001+é") fails WordError.not_ascii
expect read_block("110001+A\tB") fails WordError.not_ascii
expect read_block("*110001+A 87..10+00001500").integer(87) fails WordError.not_a_number(87, 16)
