import ./units

fn stake(point: Str, east: Coordinate, north: Coordinate, height: Coordinate? = none) -> Stake {
  Stake { point, position: Position { east, north, height } }
}

test "a line is wide only if it has to be" {
  expect encode([
    stake("00000007", 99_999.999, -0.001, 0),
    stake("7", -100_000, 1),
    stake("NINE-LONG", 1, 2),
  ])
    == "110001+00000007 81..10+99999999 82..10-00000001 83..10+00000000\r\n"
      + "*110002+7 81..10-0000000100000000 82..10+0000000000001000\r\n"
      + "*110003+NINE-LONG 81..10+0000000000001000 82..10+0000000000002000\r\n"
}

test "any one value or name that's too long widens the whole line" {
  wanted = each(
    stake("123456789", 1, 1, 1),
    stake("7", 100_000, 1, 1),
    stake("7", 1, 100_000, 1),
    stake("7", 1, 1, -100_000),
  )
  block = words.read_block(line(1, wanted).trim())
  expect block.width == 16 and block.word(11).value == wanted.point
  expect block.integer(81) == wanted.position.east.units
  expect block.integer(82) == wanted.position.north.units
  expect block.integer(83) == wanted.position.height?.units
}

expect line(10_000, stake("7", 0, 0)).starts_with("110000+7 ")

test "a line reads back as the same point" (
  east: i32,
  north: i32,
  height: i32?,
  digits: u32,
  zeros: u8,
) {
  point = "0".repeat(zeros % 7) + "{digits}"
  text = line(
    1,
    stake(
      point,
      Coordinate.units(east),
      Coordinate.units(north),
      height.map(h => Coordinate.units(h)),
    ),
  )
  block = words.read_block(text.trim())
  expect block.word(11).value == point
  expect units.read_length(block, 81, none).units == Int(east) * 1_000_000
  expect units.read_length(block, 82, none).units == Int(north) * 1_000_000
  if height is some(known) {
    expect units.read_length(block, 83, none).units == Int(known) * 1_000_000
  } else {
    expect not block.has(83)
  }
}
