import ./streams { gon, metres, pole, reference, shot, station, surveyed, use }

fn placed(messages: [Text]) -> Placement? { place(surveyed(messages).shots[0]) }

fn at(east: Coordinate, north: Coordinate, height: Coordinate? = none) -> Placement {
  :placed(Position { east, north, height })
}

test "the circle turns clockwise from the reference direction" {
  expect placed([station(100, 200), reference(0), shot("1", 0)]) == at(100, 210)
  expect placed([station(100, 200), reference(0), shot("1", 100)]) == at(110, 200)
  expect placed([station(100, 200), reference(300), shot("1", 300)]) == at(100, 190)
  expect placed([station(0, 0), reference(200), shot("1", 50)]) == at(-7.071, -7.071)
}

test "a shot at a known mark lands on it, whatever the circle read" {
  mark = "41NNNN+REF {gon(21, 123)} {metres(81, 70)} {metres(82, 240)}"
  expect placed([station(100, 200), mark, shot("1", 123, 50)]) == at(70, 240)
}

test "a shot 30 degrees uphill gives the same corner on both faces" {
  angles = each("21...3+09000000 22...3+06000000", "21...3+27000000 22...3+30000000")
  expect placed([station(0, 0), reference(0), pole(3), "11NNNN+1 {angles} {metres(31, 100)}"])
    == at(86.603, 0, 99)
}

test "a height that wasn't given isn't taken for zero" {
  partial = "11NNNN+S {metres(84, 0)} {metres(85, 0)} {metres(each(86, 88), 2)}"
  expect placed([partial, reference(0), pole(2), shot("1")]) == at(0, 10)
}

test "a shot that can't be placed says what it lacks" {
  expect placed([shot("1")]) == :unplaced(:station)
  expect placed([station(0, 0), shot("1")]) == :unplaced(:reference)
  expect placed([station(0, 0), reference(0), shot("1", distance: 0)]) == :unplaced(:distance)
}

test "a USE isn't judged by itself" {
  expect placed([station(0, 0), reference(0), use("1")]) is none
}

test "half a millimetre goes to the even one" {
  place = "11NNNN+S 84...6+00000005 85...6-00000015"
  expect placed([place, reference(0), shot("1", zenith: 0)]) == at(0, -0.002)
}

test "the largest lengths don't overflow" {
  most = "0001000000000000"
  expect placed([
    "*11NNNN+S 84...0+{most} 85...0-{most} 86...0+{most} 88...0+{most}",
    "*41NNNN+REF 21...2+0000000000000000 81...0-{most} 82...0+{most}",
    "*11NNNN+1 21...2+0000000000000000 22...2+0000000000000000 31...0+{most} 87...0-{most}",
  ]) == at(1_000_000_000, -1_000_000_000, 4_000_000_000)
}
