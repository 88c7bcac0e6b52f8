// Finds the spoken words in a transcript, and leaves out markup and the punctuation around words.
// The words are read from its tokens alone, so they can't depend on its layout.
import unicode
import ./markup
import ./timestamps
import ./tokens { Format, Position }

pub data Word { text: Text, starts_sentence: Bool }

// A transcript's words, where each one starts, and its timestamps in milliseconds. All are in the
// file's order.
pub data Speech { words: List<Word>, positions: List<Position>, times: List<Int> }

pub fn spoken_in(text: Str, format: Format) -> List<Word> {
  read_words(shown(tokens.read(text, format).texts.join(" "), format).text, format).words
}

// Rewrapping lines or adjusting timestamps never changes the words.
pub proof fn layout_is_ignored(one: Str, other: Str, format: Format) {
  require tokens.spoken(one, format) == tokens.spoken(other, format)

  claim if spoken_in(one, format) returns words and spoken_in(other, format) returns same {
    same == words
  }
}

pub fn parse(text: Str, format: Format) -> Speech {
  claim result.words == spoken_in(text, format)

  found = tokens.read(text, format)
  speech = found.texts.join(" ")
  visible = shown(speech, format)
  reader = read_words(visible.text, format)
  positions = locate(reader.starts.map(start => visible.source_of(start)), speech, found.positions)
  times = if format is :plain { times_in_plain_text(text) } else { found.times }
  Speech { words: reader.words, positions, times }
}

fn shown(speech: Str, format: Format) -> markup.Shown {
  if format is :plain { markup.verbatim(speech) } else { markup.strip(speech) }
}

// `offsets` are in order, and count bytes of `speech`, which is tokens with a space between each
// two.
fn locate(offsets: [Int], speech: Str, token_starts: [Position]) -> List<Position> {
  var positions = List<Position>(), done = 0, token = 0, chars = 0
  for offset in offsets {
    for char in speech[done..offset].chars {
      if char == ' ' { token += 1 }
      chars = if char == ' ' { 0 } else { chars + 1 }
    }

    done = offset
    positions.push(Position { ..token_starts[token], column: token_starts[token].column + chars })
  }

  positions
}

fn times_in_plain_text(text: Str) -> List<Int> {
  var times = List<Int>(), rest = text.trim_start()
  while rest.words().first() is some(first) {
    // A time may have spaces inside its brackets.
    token = rest[..timestamps.bracketed_at(rest)?.size else first.size]
    if token.bytes.any(byte => byte.is_digit()) { times.append(read_words(token, :plain).times) }
    rest = rest[token.size..].trim_start()
  }

  times
}

type Reader {
  format: Format,
  words: List<Word> = [],
  starts: List<Size> = [],  // Each word's offset, in bytes.
  last_end: Size? = none,   // Where the last word ends, with its punctuation.
  times: List<Int> = [],
  is_sentence_start: Bool = true,
  // The last word ended in a hyphen. The next word joins it, since a line may be wrapped there.
  is_hyphenated: Bool = false,
  // A time that ended in a hyphen, if no word has come since.
  open_time: Half? = none,
}

// The first half of a word, and its offset in bytes.
data Half { text: Text, start: Size }

fn read_words(text: Str, format: Format) -> Reader {
  var reader = Reader { format }, rest = text
  while not rest.is_empty() {
    if format is :plain and timestamps.bracketed_at(rest) is some(found) {
      reader.times.push(found.time)
      rest = rest[found.size..]
      continue
    }

    offset = text.size - rest.size
    piece = rest[..if reader.is_hyphen_after_bracket(text, offset) { 1 } else { piece_size(rest) }]
    if piece != " " { reader.read_piece(piece, offset) }
    rest = rest[piece.size..]
  }

  reader
}

// Such a hyphen is no minus, as in (555)-1234. One after a bracketed time may be.
fn Reader.is_hyphen_after_bracket(self, text: Str, offset: Size) -> Bool {
  text[offset] == '-'
    and text.get(offset + 1) != '-'
    and @last_end is some(end)
    and text.bytes[end..offset].find_last_where(byte => byte is not ')' | ']') is none
}

// The size of the separator that the text starts with, or else of all that comes before one. A
// piece also ends after a hyphen, so that wrapping a line there makes no difference. A minus
// isn't a hyphen.
fn piece_size(text: Str) -> Int {
  if text.starts_with(" ") { return 1 }
  plain_size = text.bytes.skip(0, plain_bytes)
  if text.get(plain_size) == ' ' { return plain_size }

  for (at, char) in unicode.char_indices(text) {
    size = separator_size(char, text[at..])
    if size > 0 {
      return if at == 0 { size } else { at }
    }

    if char == '-'
        and not (is_negative(text[at..]) and text[..at].chars.all(it => not is_word_char(it))) {
      return at + 1
    }
  }

  text.size
}

// Most words have only these, which are quick to skip.
const plain_bytes = ascii_set_where(byte => byte.is_letter() or byte.is_digit())

fn separator_size(first: Char, text: Str) -> Int {
  match first {
    '-' => if text.starts_with("--") { text.bytes.skip(0, "-") } else { 0 }
    '.' => if text.starts_with("..") { text.bytes.skip(0, ".") } else { 0 }
    '(' | ')' | '[' | ']' | '<' | '>' | '{' | '}' | '–' | '—' | '…' => first.utf8_size()
    else => if first.is_space() or first.is_unsafe_to_print() { first.utf8_size() } else { 0 }
  }
}

fn Reader.read_piece(edit self, piece: Str, offset: Size) {
  (opening, word, closing) = split_punctuation(piece)

  // A dot that's set against a word's front may be a name's, as in ".NET".
  if ends_sentence(if word.is_empty() { opening } else { opening.trim_suffix(".") }) {
    @is_sentence_start = true
  }

  unsigned = after_minus(word) else word
  if @format is :plain and timestamps.in_word(unsigned) is some(times) {
    @times.append(times)
    if closing == "-" {
      @open_time = Half { text: "{unsigned}-", start: offset + piece.size - 1 - unsigned.size }
    }
  } else if not word.is_empty() {
    @add_word(opening, word, closing, offset)
    @last_end = offset + piece.size
  }

  if ends_sentence(closing) { @is_sentence_start = true }
}

fn Reader.add_word(edit self, opening: Str, word: Str, closing: Str, offset: Size) {
  // A time is only half of a word before "ish", which can't stand alone. Before any other word it
  // may be a line's timestamp, as in "0:05- and then".
  if @open_time.take() is some(half) and word.equals_no_case_ascii("ish") {
    @add_part("", half.text, half.start)
    @is_hyphenated = true
  }

  @add_part(opening, word, offset)
  @is_hyphenated = closing.ends_with("-")
  if @is_hyphenated { @words[@words.size - 1].text.add(standard_form(closing)) }
  @is_sentence_start = false
}

// Starts a word, or carries on with one that ended in a hyphen.
fn Reader.add_part(edit self, opening: Str, part: Str, offset: Size) {
  // Punctuation beside a hyphen is inside the joined word, as in U.S.-based or rock-'n'-roll.
  if @is_hyphenated {
    @words[@words.size - 1].text.add(standard_form(opening) + standard_form(part))
  } else {
    @words.push(Word { text: standard_form(part), starts_sentence: @is_sentence_start })
    @starts.push(offset + opening.size)
  }
}

fn ends_sentence(punctuation: Str) -> Bool {
  punctuation.find_in(sentence_ends) is not none or punctuation == "…"
}

// The colon is there for the first word after a speaker's name.
const sentence_ends = ascii_set(".!?:")

// Returns the punctuation before a word, the word, and the punctuation after it.
fn split_punctuation(piece: Str) -> (Str, Str, Str) {
  (opening, rest) = unicode.split_prefix_where(piece, char => not is_word_char(char))
  (word, closing) = unicode.split_suffix_where(rest, char => not is_word_char(char))

  // A lone dot in front is part of a name, as in .NET.
  if opening == "." and not word.is_empty() { return ("", piece[..word.size + 1], closing) }
  for (at, _) in unicode.char_indices(opening) {
    if is_negative(piece[at..]) {
      return (piece[..at], piece[at..opening.size + word.size], closing)
    }
  }

  (opening, word, closing)
}

// Whether the text starts with a minus and a number, as in -5, -£5 or -.5.
fn is_negative(text: Str) -> Bool {
  amount = after_minus(text) else return false
  number = unicode.split_prefix_where(amount, is_currency_sign).1.trim_prefix(".")
  number.decode_char(0) is some((first, _))
    and unicode.category(first) is :decimal_number | :other_number
}

fn after_minus(text: Str) -> Str? { text.strip_prefix("-") else text.strip_prefix("−") }

fn is_currency_sign(char: Char) -> Bool { unicode.category(char) is :currency_symbol }

// Whether a word may begin or end with this character. The symbols are for C++, C#, £5 and so on.
fn is_word_char(char: Char) -> Bool {
  // Most are these, and Unicode's tables are slow.
  if char is 'a'..='z' | 'A'..='Z' | '0'..='9' { return true }
  if char is '+' | '#' | '&' | '@' | '%' | '°' or is_currency_sign(char) { return true }
  not (char.is_space() or char.is_unsafe_to_print() or unicode.is_punctuation_or_symbol(char))
}

// Text editors differ in how they write accents and apostrophes.
fn standard_form(word: Str) -> Text {
  if word.is_ascii() { word } else { unicode.nfc(word).replace("’", "'") }
}
