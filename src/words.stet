// Splits a line of the stream into numbered words, without asking what they mean.
//
// In `21.322+10000000`, 21 is the word's index, the last of the next four characters is its unit,
// and a sign and the value follow. In a line's first word, those four are the message's number.

pub const narrow_width = 8
pub const wide_width = 16  // for the values of a line that begins with *
pub const message_numbers = 10_000

pub type MessageNumber = Int where 0 <= it < message_numbers
pub type Index = Int where 0 <= it <= 99

pub data Word { index: Index, unit: u8, is_negative: Bool, value: Str }

// The words of one message. No two have the same index.
pub data Block { number: MessageNumber, width: Size, words: List<Word> } where not words.is_empty()

pub type WordError =
  | not_ascii
  | malformed(position: Int)
  | no_message_number
  | repeated(Index)
  | missing(Index)
  | not_a_number(index: Index, width: Size)

pub WordError is Shown {
  fn text(self) -> LogLine {
    match self {
      :not_ascii => "the line has a character that isn't printable ASCII"
      :malformed(position) => "the word in position {position} is damaged"
      :no_message_number => "the first word has no four-digit message number"
      :repeated(index) => "word {index} comes twice"
      :missing(index) => "word {index} is missing"
      :not_a_number(index, width) => "word {index} should have {width} digits"
    }
  }
}

const header_size = 7

fn read_word(text: Str, width: Size) -> Word? {
  if not header_size < text.size <= header_size + width { return none }
  if not text.bytes[2..6].all(c => c is '0'..='9' | '.') { return none }
  if text[6] is not '+' | '-' { return none }

  Word {
    index: try Index.of(try text[..2].parse_digits(10)),
    unit: text[5],
    is_negative: text[6] == '-',
    value: text[header_size..],
  }
}

fn read_own_number(first_word: Str) -> MessageNumber? {
  MessageNumber.of(try first_word[2..6].parse_digits(10))
}

pub fn read_block(line: Str) -> Block {
  if not line.bytes.all(c => c is ' '..='~') { fail WordError.not_ascii }

  width = if line.starts_with("*") { wide_width } else { narrow_width }
  texts = line.trim_prefix("*").words().list()
  var words = List<Word>()
  for at, text in texts {
    word = read_word(text, width) else fail WordError.malformed(at + 1)
    if words.any(earlier => earlier.index == word.index) { fail WordError.repeated(word.index) }
    words.push(word)
  }

  first = texts.first() else fail WordError.no_message_number
  number = read_own_number(first) else fail WordError.no_message_number
  Block { number, width, words }
}

pub fn Block.has(self, index: Index) -> Bool {
  claim result == any word in @words { word.index == index }

  @words.any(word => word.index == index)
}

pub fn Block.word(self, index: Index) -> Word {
  // The claims on each message's values find their words by this, and by `has`.
  claim succeeds == @has(index)
  claim if succeeds { result.index == index and @words.has(result) }

  @words.first_where(word => word.index == index) else fail WordError.missing(index)
}

// A number has to fill its word, so that a digit lost on the cable is noticed.
pub fn Block.integer(self, index: Index) -> Int {
  word = @word(index)
  if word.value.size != @width or not word.value.bytes.all(c => c.is_digit()) {
    fail WordError.not_a_number(index, @width)
  }

  magnitude = word.value.to_int() else panic("sixteen digits fit in an Int")
  if word.is_negative { -magnitude } else { magnitude }
}

// Returns a word such as a code, without the zeros that an instrument pads it with.
pub fn Block.keyword(self, index: Index) -> Str {
  value = @word(index).value
  value[value.skip(0, "0")..]
}
