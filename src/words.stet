// How a card file is cut into lines and words. A line's words are read from left to right.
import io
import unicode

// What's wrong with a card file. It has no line number if something is missing altogether.
pub data Mistake { line_number: Int?, message: Text }

// No drawing needs more, and it keeps the squares of distances finite.
const max_number = 1_000_000.0

// Some editors begin a file with this.
const byte_order_mark = "\u{feff}"

pub fn lines_of(file: Str) -> List<Str> { file.trim_prefix(byte_order_mark).lines() }

pub type Words { line_number: Int, all: List<Str>, at: Size = 0 }

pub fn Words.new(line: Str, line_number: Int) -> Words {
  (before_comment, _) = line.cut_text("//")
  Words { line_number, all: unicode.words(before_comment) }
}

pub fn Words.is_at_end(self) -> Bool { @at == @all.size }

pub fn Words.mistake(self, message: Str) -> Mistake {
  Mistake { line_number: @line_number, message }
}

fn Words.expected(self, what: Str) -> Mistake {
  found = if @all.get(@at) is some(word) { "'{word}'" } else { "the end of the line" }
  @mistake("expected {what}, but found {found}")
}

// Takes the next word if `parse` accepts it. `what` describes such a word to the card maker.
pub fn Words.next<T>(edit self, what: Str, parse: fn(Str) -> T?) -> T {
  word = @all.get(@at) else fail @expected(what)
  value = parse(word) else fail @expected(what)
  @at += 1
  value
}

pub fn Words.name(edit self) -> Text { @next<Text>("a name", word => Text(word)) }

pub fn Words.keyword(edit self, keyword: Str) {
  if not @eat(keyword) { fail @expected("'{keyword}'") }
}

// Takes the next word if it's this one.
pub fn Words.eat(edit self, keyword: Str) -> Bool {
  if @all.get(@at) != keyword { return false }
  @at += 1
  true
}

pub fn Words.number(edit self) -> F64 {
  @next("a number from -1000000 to 1000000", word => number_from(word, -max_number))
}

pub fn Words.positive(edit self) -> F64 {
  @next("a number from 0.000001 to 1000000", word => number_from(word, 1 / max_number))
}

fn number_from(word: Str, low: F64) -> F64? {
  number = try word.to_float()
  if low <= number <= max_number { number } else { none }
}

pub fn Words.end(self) {
  if not @is_at_end() { fail @expected("the end of the line") }
}

const max_char_size = 4

// Enough bytes to tell whether a line's first word is `ribs`, which takes one more character.
const first_word_size = "ribs".size + max_char_size

// Whether the first word of any line is `ribs`, as `lines_of` and `Words` would read it. The file
// may be huge, with no line breaks, so this only holds on to the start of each line.
pub fn has_ribs_line(edit file: io.Reader) -> Bool {
  while file.fill(byte_order_mark.size) > 0 and file.buffered().starts_with(byte_order_mark) {
    file.skip(byte_order_mark.size)
  }

  while file.fill(first_word_size) > 0 {
    start = file.buffered().first_items(first_word_size)
    if start.decode_char(0) is some((first, size)) and first.is_space() {
      file.skip(size)
    } else if start.starts_with("ribs") and Words(start.utf8_lossy(), 1).eat("ribs") {
      return true
    } else {
      while file.fill(1) > 0 and file.buffered()[0] != '\n' {
        file.skip(file.buffered().find_or_end('\n'))
      }
    }
  }

  false
}

test "words are read in order, up to a comment" {
  var words = Words(" turn\t-1.5 ann // 7", 3)
  words.keyword("turn")
  expect words.positive() fails Mistake {
    line_number: 3,
    message: "expected a number from 0.000001 to 1000000, but found '-1.5'",
  }

  expect words.number() == -1.5
  expect words.end() fails Mistake { message: "expected the end of the line, but found 'ann'", .. }
  expect words.name() == "ann"
  expect words.name() fails Mistake {
    message: "expected a name, but found the end of the line",
    ..,
  }
}

test "a number has to be finite" {
  var words = Words(each("nan", "inf", "1e999", "1e7", "1,5"), 1)
  expect words.number() fails Mistake { .. }
}
