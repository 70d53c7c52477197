// Finds the shots that a correction covers, and changes them.

part of survey

fn Serial.back_to(self, number: MessageNumber) -> Serial {
  if number <= @number { return Serial { ..self, number } }
  if @round == 0 and @job > 0 { fail Refusal.in_earlier_job(number) }
  Serial { ..self, round: @round - 1, number }
}

fn find_shot(shots: [Shot], wanted: Serial) -> Size {
  proved require is_in_order(shots)

  claim if succeeds {
    result < shots.size
      and shots[result].source.serial == wanted
      and (result == 0 or shots[result - 1].source.serial.number != wanted.number)
      and every i in 0..result { shots[i].source.serial < wanted }
      and every i in result + 1..shots.size { shots[i].source.serial > wanted }
  }

  claim every at in 0..shots.size {
    if shots[at].source.serial == wanted
        and (at == 0 or shots[at - 1].source.serial.number != wanted.number)
        and (at + 1 == shots.size or shots[at + 1].source.serial != wanted) {
      succeeds
    }
  }

  at = shots.partition_point(shot => shot.source.serial <= wanted) - 1
  if at < 0 or shots[at].source.serial != wanted { fail Refusal.no_such_shot(wanted.number) }
  if at > 0 and shots[at - 1].source.serial.number == wanted.number {
    fail Refusal.sent_twice(wanted.number)
  }

  at
}

fn passes_over(change: Change, shot: Shot) -> Bool {
  shot.is_use() and change is :pole(_) | :reference(_)
}

fn Shot.correct(edit self, line: Size, change: Change) {
  @correction_lines.push(line)
  match change {
    :pole(value) => @settings.pole = Sourced { value, line }
    :reference(value) => @settings.reference = Sourced { value, line }
    // The line decides which corner had a number first, so it stays if the number does.
    :rename(value) => if value != @point.value { @point = Sourced { value, line } }
    :void => @is_void = true
  }
}

fn Survey.correct(edit self, source: Source, correction: Correction) {
  require source.line > @settings.setup()
  proved require @is_new(source)

  // The shots still to come aren't affected, and a correction that's refused changes nothing.
  claim @settings == old @settings and @shots.size == old @shots.size
  claim if fails { @shots == old @shots }

  // Both ends are shots of the round that it counts back to, and it reaches nothing beyond them.
  claim if succeeds {
    (old @shots).any(shot => is_referred_to(shot, source, correction.first))
      and (old @shots).any(shot => is_referred_to(shot, source, correction.last))
  }

  claim every i, before in old @shots {
    if not is_covered(before, source, correction) { @shots[i] == before }
  }

  // It makes its change, and no other, to every shot that it covers.
  claim every i, before in old @shots {
    if succeeds and is_covered(before, source, correction) {
      is_corrected(before, @shots[i], source.line, correction.change)
    }
  }

  // One direction is never given to the shots of two stations.
  claim if succeeds and correction.change is :reference(_) {
    every one in old @shots {
      every other in old @shots {
        if is_covered(one, source, correction) and is_covered(other, source, correction) {
          one.settings.setup() == other.settings.setup()
        }
      }
    }
  }

  claim succeeds == is_sound(old @shots, source, correction)

  // An end in an earlier job is the reason to give, whatever is wrong with the other.
  from = source.serial.back_to(correction.first)
  to = source.serial.back_to(correction.last)
  first = find_shot(@shots, from)
  last = find_shot(@shots, to)
  if first > last { fail Refusal.backwards }
  if passes_over(correction.change, @shots[first]) { fail Refusal.ends_at_use(correction.first) }
  if passes_over(correction.change, @shots[last]) { fail Refusal.ends_at_use(correction.last) }
  if correction.change is :reference(reference) {
    settings = @shots[first].settings
    if settings.setup() != @shots[last].settings.setup() { fail Refusal.spans_a_move }
    check_reference(reference, settings.station?.value)
  }

  for i in first..last + 1 {
    if passes_over(correction.change, @shots[i]) { continue }
    @shots[i].correct(source.line, correction.change)
  }
}

// The rest is what the claims check this code against.

spec fn is_in_job_of(shot: Shot, source: Source) -> Bool {
  shot.source.serial.job == source.serial.job
}

// How many messages a shot of the same job came before `source`, counting those that were lost.
spec fn age(shot: Shot, source: Source) -> Int {
  rounds = source.serial.round - shot.source.serial.round
  rounds * 10_000 + source.serial.number - shot.source.serial.number
}

// The same for the message that `source` names by its number, which is at most 9,999 back.
spec fn named_age(number: Int, source: Source) -> Int {
  (source.serial.number - number).floor_mod(10_000)
}

// Whether a correction in `source` that gives this message number means this shot.
spec fn is_referred_to(shot: Shot, source: Source, number: Int) -> Bool {
  is_in_job_of(shot, source) and age(shot, source) == named_age(number, source)
}

spec fn can_take(shot: Shot, change: Change) -> Bool {
  shot.reading is not none or change is :void | :rename(_)
}

spec fn is_covered(shot: Shot, source: Source, correction: Correction) -> Bool {
  is_in_job_of(shot, source)
    and can_take(shot, correction.change)
    and named_age(correction.last, source)
      <= age(shot, source)
      <= named_age(correction.first, source)
}

spec fn is_corrected(before: Shot, after: Shot, line: Size, change: Change) -> Bool {
  changed = match change {
    :pole(value) => Shot {
      ..before,
      settings: Settings { ..before.settings, pole: Sourced { value, line } },
    }
    :reference(value) => Shot {
      ..before,
      settings: Settings { ..before.settings, reference: Sourced { value, line } },
    }
    :rename(value) => Shot {
      ..before,
      point: Sourced {
        value,
        line: if value == before.point.value { before.point.line } else { line },
      },
    }
    :void => Shot { ..before, is_void: true }
  }

  after == Shot { ..changed, correction_lines: after.correction_lines }
    and after.correction_lines == before.correction_lines + [line]
}

// Whether `number` names the shot at `at`, and leaves no doubt.
spec fn is_end(shots: [Shot], at: Int, source: Source, number: Int) -> Bool {
  0 <= at < shots.size
    and is_referred_to(shots[at], source, number)
    and (at == 0 or shots[at - 1].source.serial.number != number)
    and (at + 1 == shots.size or shots[at + 1].source.serial != shots[at].source.serial)
}

spec fn suits(change: Change, first: Settings, last: Settings) -> Bool {
  :reference(reference) = change else return true
  first.setup() == last.setup() and gives_direction(reference, first)
}

spec fn is_sound(shots: [Shot], source: Source, correction: Correction) -> Bool {
  any j in 0..shots.size {
    any i in 0..j + 1 {
      is_end(shots, i, source, correction.first)
        and is_end(shots, j, source, correction.last)
        and can_take(shots[i], correction.change)
        and can_take(shots[j], correction.change)
        and suits(correction.change, shots[i].settings, shots[j].settings)
    }
  }
}
