// Finds the spoken words in a transcript, and leaves out markup and the punctuation around words.
// The words are read from its tokens alone, so they can't depend on its layout.
import unicode
import ./tokens { Format, Position }

pub data Word { text: Text, starts_sentence: Bool }

// A transcript's words, where each one starts, and its timestamps in milliseconds. All are in the
// file's order.
pub data Speech { words: List<Word>, positions: List<Position>, times: List<Int> }

pub fn spoken_in(text: Str, format: Format) -> List<Word> {
  read_words(tokens.read(text, format).texts.join(" "), format).words
}

// Rewrapping lines or adjusting timestamps never changes the words.
pub proof fn layout_is_ignored(one: Str, other: Str, format: Format) {
  require tokens.spoken(one, format) == tokens.spoken(other, format)

  claim if spoken_in(one, format) returns words and spoken_in(other, format) returns same {
    same == words
  }
}

pub fn parse(text: Str, format: Format) -> Speech {
  claim result.words == spoken_in(text, format)

  found = tokens.read(text, format)
  reader = read_words(found.texts.join(" "), format)
  positions = reader.starts.map(start => {
    token = found.positions[start.token]
    Position { ..token, column: token.column + start.offset }
  })

  times = if format is :plain { times_in_plain_text(text) } else { found.times }
  Speech { words: reader.words, positions, times }
}

fn times_in_plain_text(text: Str) -> List<Int> {
  var times = List<Int>()
  for token in text.words() {
    if token.has(':') { times.append(read_words(token, :plain).times) }
  }

  times
}

// The index of a token, and a number of characters into it.
data Place { token: Size = 0, offset: Size = 0 }

type Reader {
  format: Format,
  words: List<Word> = [],
  starts: List<Place> = [],
  times: List<Int> = [],
  is_sentence_start: Bool = true,
  // The last word ended in a hyphen. The next word joins it, since a line may be wrapped there.
  is_hyphenated: Bool = false,
}

// `speech` is tokens with one space between each two.
fn read_words(speech: Str, format: Format) -> Reader {
  var reader = Reader { format }, rest = speech, place = Place {}
  while not rest.is_empty() {
    markup = if format is :plain { 0 } else { markup_size(rest) }
    piece = rest[..if markup > 0 { markup } else { piece_size(rest) }]
    if markup == 0 and piece != " " { reader.read_piece(piece, place) }
    place.advance(piece)
    rest = rest[piece.size..]
  }

  reader
}

fn Place.advance(edit self, passed: Str) {
  for char in passed.chars {
    if char == ' ' { self = Place { token: @token + 1 } } else { @offset += 1 }
  }
}

// The size of the tag that the text starts with, such as <v Ann> or {\an8}, or else 0.
fn markup_size(text: Str) -> Int {
  if not (text.starts_with("<") or text.starts_with(`{\`)) { return 0 }

  // Stopping at the next opening keeps a run of unclosed tags from taking quadratic time.
  end = text[1..].find_in(tag_edges) else return 0
  if text[end + 1] is not '>' | '}' { return 0 }

  // A tag may be wrapped like any other text, but the < of "<5 people" mustn't hide all the speech
  // up to the next speaker's >>.
  has_name = text[1].is_letter() or text[1] is '/' | '\\'
  if text[..end + 1].has(' ') and not (has_name and end + 2 <= max_spaced_tag_bytes) { return 0 }
  end + 2
}

const tag_edges = ascii_set("<>\{}")
const max_spaced_tag_bytes = 200

// The size of the separator that the text starts with, or else of all that comes before one.
fn piece_size(text: Str) -> Int {
  for (at, char) in unicode.char_indices(text) {
    size = separator_size(char, text[at..])
    if size > 0 {
      return if at == 0 { size } else { at }
    }
  }

  text.size
}

fn separator_size(first: Char, text: Str) -> Int {
  match first {
    '-' => if text.starts_with("--") { text.bytes.skip(0, "-") } else { 0 }
    '.' => if text.starts_with("..") { text.bytes.skip(0, ".") } else { 0 }
    '(' | ')' | '[' | ']' | '<' | '>' | '{' | '}' | '–' | '—' | '…' => first.utf8_size()
    else => if first.is_space() or first.is_unsafe_to_print() { first.utf8_size() } else { 0 }
  }
}

fn Reader.read_piece(edit self, piece: Str, place: Place) {
  (opening, word, closing) = split_punctuation(piece)
  if @format is :plain and tokens.timestamps_in(word) is some(times) {
    @times.append(times)
    return
  }

  if word.is_empty() {
    if piece.has('.') or piece == "…" { @is_sentence_start = true }
    return
  }

  // Punctuation beside a hyphen is inside the joined word, as in U.S.-based or rock-'n'-roll.
  if @is_hyphenated {
    @words[@words.size - 1].text.add(standard_form(opening) + standard_form(word))
  } else {
    @words.push(Word { text: standard_form(word), starts_sentence: @is_sentence_start })
    @starts.push(Place { ..place, offset: place.offset + opening.char_count() })
  }

  @is_hyphenated = closing.ends_with("-")
  if @is_hyphenated { @words[@words.size - 1].text.add(standard_form(closing)) }
  @is_sentence_start = closing.find_in(sentence_ends) is not none
}

// The colon is there for the first word after a speaker's name.
const sentence_ends = ascii_set(".!?:")

// Returns the punctuation before a word, the word, and the punctuation after it.
fn split_punctuation(piece: Str) -> (Str, Str, Str) {
  (opening, rest) = unicode.split_prefix_where(piece, char => not is_spelling(char))
  (word, closing) = unicode.split_suffix_where(rest, char => not is_spelling(char))

  // A lone dot in front is part of a name, as in .NET.
  if opening == "." and not word.is_empty() { return ("", piece[..word.size + 1], closing) }
  (opening, word, closing)
}

// Whether a word may begin or end with this character. The symbols are for C++, C#, $5 and so on.
fn is_spelling(char: Char) -> Bool {
  if char is '+' | '#' | '&' | '@' | '%' | '$' { return true }
  not (char.is_space() or char.is_unsafe_to_print() or unicode.is_punctuation_or_symbol(char))
}

// Text editors differ in how they write accents and apostrophes.
fn standard_form(word: Str) -> Text {
  if word.is_ascii() { word } else { unicode.nfc(word).replace("’", "'") }
}
