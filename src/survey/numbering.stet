// Counts the message numbers: where they break, and which job and round each belongs to.

part of survey

const last_number = message_numbers - 1

// Message numbers start again in a new job, and after 9999. The round counts how often they have in
// this job.
pub data Serial { job: Int = 0, round: Int = 0, number: MessageNumber = 0 }

pub Serial is Ordered

fn Serial.followed_by(self, number: MessageNumber) -> Serial {
  if number >= @number { return Serial { ..self, number } }
  if @number == last_number { return Serial { ..self, round: @round + 1, number } }
  Serial { job: @job + 1, number }
}

// A drop from any number but 9999 begins a job. Otherwise, `after` is the first serial from
// `before` on that has this number.
spec fn is_next(before: Serial, after: Serial, number: Int) -> Bool {
  after.number == number
    and if number < before.number < 9999 {
      after.job == before.job + 1 and after.round == 0
    } else {
      after.job == before.job
        and 0 <= (after.round - before.round) * 10_000 + after.number - before.number < 10_000
    }
}

// A message whose number doesn't run on from that of the message before.
pub data Break { line: Size, previous: MessageNumber, number: MessageNumber }

fn is_break(previous: MessageNumber, number: MessageNumber) -> Bool {
  if previous == last_number { number > 1 } else { number != previous + 1 }
}

// Makes this the latest message.
fn Survey.count(edit self, source: Source) {
  proved require source.line > @line, source.serial >= @serial, source.serial.round >= 0

  claim has_noted_break(old self, self, source.line, source.serial.number)

  number = source.serial.number
  if @line > 0 and is_break(@serial.number, number) {
    @breaks.push(Break { line: source.line, previous: @serial.number, number })
  }

  @serial = source.serial
  @line = source.line
}

// The first message may have any number. Each later one should have the next, though 0 may be
// skipped.
spec fn has_noted_break(before: Survey, after: Survey, line: Size, number: MessageNumber) -> Bool {
  previous = before.serial.number
  if before.line == 0 or number == (previous + 1) % 10_000 or (previous == 9999 and number == 1) {
    after.breaks == before.breaks
  } else {
    after.breaks == before.breaks + [Break { line, previous, number }]
  }
}
