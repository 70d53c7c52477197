import ./units { full_turn }
import ./words { WordError }

const metres_and_gon = Units { length: :metres, angle: :gon }

fn message(line: Str) -> Message { read_message(words.read_block(line), metres_and_gon) }

test "the settings" {
  expect message("410001+000UNITS 42....+000000FT 43....+DMS")
    == :units(Units { length: :feet, angle: :sexagesimal })
  expect message("410001+POLE 87....+00001800") == :pole(1.8)
  expect message("110001+S1 84....+01000000 85....-00002000 88....+00001500")
    == :station(Station { east: 1000, north: -2, height: none, instrument_height: 1.5 })
}

test "a reference is a bearing or a known mark, and not both" {
  expect message("410001+REF 21....+00000000 44....+10000000")
    == :reference(Reference { circle: 0, target: :bearing(full_turn / 4) })
  expect message("410001+REF 21....+20000000 81....+00001000 82....+00002000")
    == :reference(Reference { circle: full_turn / 2, target: :mark(1, 2) })
  expect message(
    "410001+REF 21....+00000000 44....+10000000 81....+00001000"
  ) fails MessageError.stray_word(81)
  expect message("410001+REF 21....+00000000") fails WordError.missing(44)
}

const shot = "110001+007 21....+00000000 22....+10000000 31....+00025000"
const reading = Reading { circle: 0, zenith: full_turn / 4, distance: 25 }

test "a shot may carry a pole height, remarks and the instrument's own results" {
  expect message(shot) == :shot("007", reading, none)
  expect message("{shot} 87....+00002000") == :shot("007", reading, 2)
  expect message("{shot} 51....+0012+000 71....+STONE 81....+00000001")
    == :shot("007", reading, none)
}

// Each word in turn names a unit of its own. The others are left to UNITS.
test "every length and angle is read in the units in force, unless it names its own" {
  bearing = "21....+04500000 44....+09000000"
  mark = "21....+04500000 81....+00100000 82....+00200000"
  span = "42....+00000001 43....+00000002"
  by_bearing = Reference { circle: full_turn / 8, target: :bearing(full_turn / 4) }
  by_mark = Reference { circle: full_turn / 8, target: :mark(30.48, 60.96) }
  fix = Correction { first: 1, last: 2, change: :void }
  cases: List<(Text, Message)> = [
    (
      "110003+S 84....+00100000 85....+00200000 86....+00010000 88....+00005000",
      :station(Station { east: 30.48, north: 60.96, height: 3.048, instrument_height: 1.524 }),
    ),
    (
      "110003+7 21....+04500000 22....+09000000 31....+00100000 87....+00005000",
      :shot("7", Reading { circle: full_turn / 8, zenith: full_turn / 4, distance: 30.48 }, 1.524),
    ),
    ("410003+POLE 87....+00005000", :pole(1.524)),
    ("410003+REF {bearing}", :reference(by_bearing)),
    ("410003+REF {mark}", :reference(by_mark)),
    (
      "410003+FIXPOLE {span} 87....+00005000",
      :correction(Correction { ..fix, change: :pole(1.524) }),
    ),
    (
      "410003+FIXREF {span} {bearing}",
      :correction(Correction { ..fix, change: :reference(by_bearing) }),
    ),
    ("410003+FIXREF {span} {mark}", :correction(Correction { ..fix, change: :reference(by_mark) })),
  ]

  (in_force, in_metres_and_gon) = each(
    (".+00100000", "0+00030480"),
    (".+00200000", "0+00060960"),
    (".+00010000", "0+00003048"),
    (".+00005000", "0+00001524"),
    (".+04500000", "2+05000000"),
    (".+09000000", "2+10000000"),
  )
  feet_and_degrees = Units { length: :feet, angle: :degrees }
  for (line, meaning) in cases {
    expect read_message(words.read_block(line), feet_and_degrees) == meaning
    expect read_message(words.read_block(line), none) fails units.ValueError { fault: :no_unit, .. }

    mixed = line.replace(in_force, in_metres_and_gon)
    expect read_message(words.read_block(mixed), feet_and_degrees) == meaning
  }
}

test "what can't be understood is refused" {
  expect message("{shot} 67....+00002000") fails MessageError.stray_word(67)
  expect message(shot.replace("31....+", "31....-")) fails MessageError.negative(31)
  expect message(shot.replace("+007", "-007")) fails MessageError.negative(11)
  expect message("110001+7 21....+00000000 22....+10000000") fails WordError.missing(31)
  expect message("110001+S1 85....+00000000") fails WordError.missing(84)
  expect message("410001+RFE") fails MessageError.unknown_code("RFE")
  expect message("410001+UNITS 42....+GON 43....+M") fails MessageError.unknown_unit("GON")
  expect message("870001+00001500") fails MessageError.unknown_start
}

test "no name has a minus sign, whether it's a station's, a code's, a unit's or a plot's" {
  (line, index) = each(
    ("110001-S1 84....+01000000 85....+02000000", 11),
    ("410001-CLOSE", 41),
    ("410001+UNITS 42....-M 43....+GON", 42),
    ("410001+UNITS 42....+M 43....-GON", 43),
    ("410001+BEGIN 42....-12", 42),
    ("410002+RENAME 42....+00000001 11....-7", 11),
    ("410002+USE 11....-7", 11),
  )
  expect message(line) fails MessageError.negative(index)
}

// A message of each kind, with the words that it can't do without and the others that it may have.
data Form { line: Text, optional: List<Int> = [] }

const forms: List<Form> = [
  Form { line: "410009+UNITS 42....+FT 43....+MIL" },
  Form { line: "110009+S 84....+00001000 85....+00002000", optional: [86, 88] },
  Form { line: "410009+REF 21....+00001000 44....+00002000" },
  Form { line: "410009+REF 21....+00001000 81....+00002000 82....+00003000" },
  Form { line: "410009+POLE 87....+00001000" },
  Form { line: shot, optional: [32, 33, 81, 82, 83, 87] },
  Form { line: "410009+BEGIN 42....+A" },
  Form { line: "410009+CLOSE" },
  Form { line: "410009+USE 11....+7" },
  Form { line: "410009+FIXPOLE 42....+00000001 87....+00001000", optional: [43] },
  Form { line: "410009+FIXREF 42....+00000001 21....+00001000 44....+00002000", optional: [43] },
  Form {
    line: "410009+FIXREF 42....+00000001 21....+00001000 81....+00002000 82....+00003000",
    optional: [43],
  },
  Form { line: "410009+RENAME 42....+00000001 11....+7" },
  Form { line: "410009+VOID 42....+00000001", optional: [43] },
]

fn understood(line: Str) -> Message? {
  message(line) catch _ { return none }
}

test "a message takes its own words and the remarks, and no others" {
  form = each(forms)
  plain = message(form.line)
  for index in 0..=99 {
    longer = understood("{form.line} {index.zero_pad(2)}....+00000005")
    if index is 12..=19 | 51..=59 | 71..=79 {
      expect longer == plain
    } else if not form.optional.has(index) {
      expect longer is none
    } else {
      expect longer is some(meaning) and (meaning == plain) == (index is 32 | 33 | 81..=83)
    }
  }
}

test "a message that has lost a word that it needs is refused" {
  parts = each(forms).line.words().list()
  for lost in parts {
    expect understood(parts.filter(part => part != lost).join(" ")) is none
  }
}

test "a message that has lost a character is refused, unless that only shortens a name" {
  line = each(forms).line
  for at in 0..line.size {
    damaged = line[..at] + line[at + 1..]
    if line == shot and 7 <= at < 10 {
      expect message(damaged) == :shot(damaged[7..9], reading, none)
    } else {
      expect understood(damaged) is none
    }
  }
}

test "two messages that have run together are refused" {
  expect understood(each(forms).line + each("", " ") + each(forms).line) is none
}

test "each unit's name" {
  (length_name, length) = each(("M", LengthUnit.metres), ("FT", LengthUnit.feet))
  (angle_name, angle) = each(
    ("GON", AngleUnit.gon),
    ("DEG", AngleUnit.degrees),
    ("DMS", AngleUnit.sexagesimal),
    ("MIL", AngleUnit.mil),
  )
  expect message("410001+UNITS 42....+{length_name} 43....+{angle_name}")
    == :units(Units { length, angle })
}
