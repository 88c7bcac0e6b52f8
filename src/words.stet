// Finds the spoken words in a transcript, and leaves out its layout: line breaks, timestamps, cue
// numbers, markup and the punctuation around words.
import unicode

pub table Format | extension: Str {
  srt            | ".srt"
  vtt            | ".vtt"
  plain          | ".txt"
}

// Lines and columns count from 1, and a column counts characters.
pub data Position { line: Int, column: Int }

pub data Word { text: Text, position: Position, starts_sentence: Bool }

// A transcript's words, and its timestamps in milliseconds. Both are in the file's order.
pub data Speech { words: List<Word> = [], times: List<Int> = [] }

pub fn parse(text: Str, format: Format) -> Speech {
  var reader = Reader { format }, is_in_cue = false
  lines = text.trim_prefix("\u{feff}").lines()
  for index, line in lines {
    if is_cue_number(line) and lines.get(index + 1) is some(next) and is_timing(next) { continue }

    if format is not :plain and is_timing(line) {
      is_in_cue = true
      reader.speech.times.append(line.words().filter_map(piece => parse_cue_time(piece)))
    } else if format is :vtt and line.is_blank() {
      is_in_cue = false  // What follows may be a note, a style or a cue's name.
    } else if format is :plain or is_in_cue {
      reader.read_line(line, index + 1)
    }
  }

  reader.end_hyphenated_word()
  reader.speech
}

fn is_cue_number(line: Str) -> Bool { line.trim().parse_digits(10) is not none }

fn is_timing(line: Str) -> Bool {
  (start, rest) = line.cut_text("-->")
  rest is not none and parse_cue_time(start.trim()) is not none
}

// Shifting a whole file can move its first cues to before the start.
fn parse_cue_time(text: Str) -> Int? {
  time = try parse_timestamp(text.trim_prefix("-"))
  if text.starts_with("-") { -time } else { time }
}

// Reads minutes and seconds, with optional hours and a fraction, as in 1:02 or 00:01:02,500.
fn parse_timestamp(text: Str) -> Int? {
  if not text.has(':') { return none }
  (clock, fraction) = text.cut(if text.has(',') { ',' } else { '.' })
  var seconds = 0
  for part in clock.split(':') {
    number = try Int.of(try part.parse_digits(10))
    seconds = try (try seconds.checked_mul(60)).checked_add(number)
  }

  milliseconds = try (fraction else "").first_bytes(3).pad_end(3, '0').parse_digits(10)
  (try seconds.checked_mul(1000)).checked_add(try Int.of(milliseconds))
}

type Reader {
  format: Format,
  speech: Speech = Speech {},
  is_sentence_start: Bool = true,
  // A word that ended in a hyphen. The next word joins it, since a line may be wrapped there.
  hyphenated: Word? = none,
}

fn Reader.read_line(edit self, line: Str, line_number: Int) {
  var rest = line, column = 1
  while not rest.is_empty() {
    markup = if @format is :plain { 0 } else { markup_size(rest) }
    piece = rest[..if markup > 0 { markup } else { piece_size(rest) }]
    if markup == 0 { @read_piece(piece, Position { line: line_number, column }) }
    column += piece.char_count()
    rest = rest[piece.size..]
  }
}

// The size of the tag that the text starts with, such as <v Ann> or {\an8}, or else 0.
fn markup_size(text: Str) -> Int {
  if not (text.starts_with("<") or text.starts_with(`{\`)) or text.starts_with("< ") { return 0 }

  // Stopping at the next opening keeps a line of unclosed tags from taking quadratic time.
  end = text[1..].find_in(tag_edges) else return 0
  if text[end + 1] is '>' | '}' { end + 2 } else { 0 }
}

const tag_edges = ascii_set("<>\{}")

// The size of the separator that the text starts with, or else of all that comes before one.
fn piece_size(text: Str) -> Int {
  for (at, char) in unicode.char_indices(text) {
    size = separator_size(char, text[at..])
    if size > 0 {
      return if at == 0 { size } else { at }
    }
  }

  text.size
}

fn separator_size(first: Char, text: Str) -> Int {
  match first {
    '-' => if text.starts_with("--") { text.bytes.skip(0, "-") } else { 0 }
    '.' => if text.starts_with("..") { text.bytes.skip(0, ".") } else { 0 }
    '(' | ')' | '[' | ']' | '<' | '>' | '{' | '}' | '–' | '—' | '…' => first.utf8_size()
    else => if first.is_space() or first.is_unsafe_to_print() { first.utf8_size() } else { 0 }
  }
}

fn Reader.read_piece(edit self, piece: Str, position: Position) {
  (opening, word, closing) = split_punctuation(piece)
  if @format is :plain and timestamps_in(word) is some(times) {
    @speech.times.append(times)
    return
  }

  if word.is_empty() {
    if piece.has('.') or piece == "…" { @is_sentence_start = true }
    return
  }

  start = Position { ..position, column: position.column + opening.char_count() }
  var next = @hyphenated.take()
    else Word { text: "", position: start, starts_sentence: @is_sentence_start }

  // Punctuation beside a hyphen is inside the joined word, as in U.S.-based or rock-'n'-roll.
  if not next.text.is_empty() { next.text.add(standard_form(opening)) }
  next.text.add(standard_form(word))
  if closing.ends_with("-") {
    next.text.add(standard_form(closing))
    @hyphenated = next
  } else {
    @speech.words.push(next)
  }

  @is_sentence_start = closing.find_in(sentence_ends) is not none
}

// The colon is there for the first word after a speaker's name.
const sentence_ends = ascii_set(".!?:")

fn Reader.end_hyphenated_word(edit self) {
  if @hyphenated.take() is some(word) { @speech.words.push(word) }
}

// Reads one timestamp, or a range such as 1:02-1:07.
fn timestamps_in(word: Str) -> List<Int>? {
  (start, end) = word.cut('-')
  var times: List<Int> = [try parse_timestamp(start)]
  if end is some(text) { times.push(try parse_timestamp(text)) }
  times
}

// Returns the punctuation before a word, the word, and the punctuation after it.
fn split_punctuation(piece: Str) -> (Str, Str, Str) {
  (opening, rest) = unicode.split_prefix_where(piece, char => not is_spelling(char))
  (word, closing) = unicode.split_suffix_where(rest, char => not is_spelling(char))

  // A lone dot in front is part of a name, as in .NET.
  if opening == "." and not word.is_empty() { return ("", piece[..word.size + 1], closing) }
  (opening, word, closing)
}

// Whether a word may begin or end with this character. The symbols are for C++, C#, $5 and so on.
fn is_spelling(char: Char) -> Bool {
  if char is '+' | '#' | '&' | '@' | '%' | '$' { return true }
  not (char.is_space() or char.is_unsafe_to_print() or unicode.is_punctuation_or_symbol(char))
}

// Text editors differ in how they write accents and apostrophes.
fn standard_form(word: Str) -> Text {
  if word.is_ascii() { word } else { unicode.nfc(word).replace("’", "'") }
}
