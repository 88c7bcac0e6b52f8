// Finds the spoken words in a transcript, and leaves out markup and the punctuation around words.
// The words are read from its tokens alone, so they can't depend on its layout.
import unicode
import ./markup
import ./pieces { Piece }
import ./tokens { Format, Position }

pub data Word { text: Text, starts_sentence: Bool }

// A transcript's words, where each one starts, and its timestamps in milliseconds. All are in the
// file's order.
pub data Speech { words: List<Word>, positions: List<Position>, times: List<Int> }

pub fn spoken_in(text: Str, format: Format) -> List<Word> {
  read_words(shown(tokens.read(text, format).texts.join(" "), format).text, format).words
}

// Rewrapping lines or adjusting timestamps never changes the words.
pub proof fn layout_is_ignored(one: Str, other: Str, format: Format) {
  require tokens.spoken(one, format) == tokens.spoken(other, format)

  claim if spoken_in(one, format) returns words and spoken_in(other, format) returns same {
    same == words
  }
}

pub fn parse(text: Str, format: Format) -> Speech {
  claim result.words == spoken_in(text, format)

  found = tokens.read(text, format)
  speech = found.texts.join(" ")
  visible = shown(speech, format)
  reader = read_words(visible.text, format)
  positions = locate(reader.starts.map(start => visible.source_of(start)), speech, found.positions)
  times = if format is :plain { pieces.times_in(text) } else { found.times }
  Speech { words: reader.words, positions, times }
}

fn shown(speech: Str, format: Format) -> markup.Shown {
  if format is :plain { markup.verbatim(speech) } else { markup.strip(speech) }
}

// `offsets` are in order, and count bytes of `speech`, which is tokens with a space between each
// two.
fn locate(offsets: [Int], speech: Str, token_starts: [Position]) -> List<Position> {
  var positions = List<Position>(), done = 0, token = 0, chars = 0
  for offset in offsets {
    for char in speech[done..offset].chars {
      if char == ' ' { token += 1 }
      chars = if char == ' ' { 0 } else { chars + 1 }
    }

    done = offset
    positions.push(Position { ..token_starts[token], column: token_starts[token].column + chars })
  }

  positions
}

// Makes words of the pieces, and finds where sentences start.
type Reader {
  words: List<Word> = [],
  starts: List<Size> = [],  // Each word's offset, in bytes.
  is_sentence_start: Bool = true,
  // The last word ended in a hyphen. The next word joins it, since a line may be wrapped there.
  is_hyphenated: Bool = false,
  // A time that ended in a hyphen, if no word has come since.
  open_time: Half? = none,
}

// The first half of a word, and its offset in bytes.
data Half { text: Text, start: Size }

fn read_words(text: Str, format: Format) -> Reader {
  var reader = Reader {}
  pieces.for_each(text, format, (piece, offset) => reader.read_piece(piece, offset))
  reader
}

fn Reader.read_piece(edit self, piece: Piece, offset: Size) {
  // A dot that's set against a word's front may be a name's, as in ".NET".
  opening = if piece.body.is_empty() { piece.opening } else { piece.opening.trim_suffix(".") }
  if ends_sentence(opening) { @is_sentence_start = true }

  if piece.is_word() {
    @add_word(piece, offset)
  } else if piece.times is not none and piece.closing == "-" {
    half = "{piece.unsigned_body()}-"
    @open_time = Half { text: half, start: offset + piece.size() - half.size }
  }

  if ends_sentence(piece.closing) { @is_sentence_start = true }
}

fn Reader.add_word(edit self, piece: Piece, offset: Size) {
  // A time is only half of a word before "ish", which can't stand alone. Before any other word it
  // may be a line's timestamp, as in "0:05- and then".
  if @open_time.take() is some(half) and piece.body.equals_no_case_ascii("ish") {
    @add_part("", half.text, half.start)
    @is_hyphenated = true
  }

  @add_part(piece.opening, piece.body, offset)
  @is_hyphenated = piece.closing.ends_with("-")
  if @is_hyphenated {
    @words[@words.size - 1].text.add(standard_form(piece.closing))
  }

  @is_sentence_start = false
}

// Starts a word, or carries on with one that ended in a hyphen.
fn Reader.add_part(edit self, opening: Str, part: Str, offset: Size) {
  // Punctuation beside a hyphen is inside the joined word, as in U.S.-based or rock-'n'-roll.
  if @is_hyphenated {
    @words[@words.size - 1].text.add(standard_form(opening) + standard_form(part))
  } else {
    @words.push(Word { text: standard_form(part), starts_sentence: @is_sentence_start })
    @starts.push(offset + opening.size)
  }
}

fn ends_sentence(punctuation: Str) -> Bool {
  punctuation.find_in(sentence_ends) is not none or punctuation == "…"
}

// The colon is there for the first word after a speaker's name.
const sentence_ends = ascii_set(".!?:")

// Text editors differ in how they write accents and apostrophes.
fn standard_form(word: Str) -> Text {
  if word.is_ascii() { word } else { unicode.nfc(word).replace("’", "'") }
}
