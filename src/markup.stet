// Turns a subtitle's text into what a viewer sees, with no tags and no character references.
import html

pub type Shown { pub readonly text: Text = "", anchors: List<Anchor> = [] }

// Where the shown text and its source are back in step after some markup, in bytes.
data Anchor { shown: Size, source: Size }

// For a format that has no markup.
pub fn verbatim(source: Str) -> Shown { Shown { text: source } }

pub fn strip(source: Str) -> Shown {
  // A \N breaks the line. Two spaces take its place, so that the offsets stay as they were.
  spaced = source.replace(`\N`, "  ")
  var shown = Shown {}, rest = spaced[..]
  while rest.find_in(openings) is some(start) {
    shown.text.add(rest[..start])
    rest = rest[start..]
    if (tag_at(rest) else reference_at(rest)) is some(markup) {
      shown.text.add(markup.shown)
      rest = rest[markup.size..]
      shown.anchors.push(Anchor { shown: shown.text.size, source: spaced.size - rest.size })
    } else {
      shown.text.add(rest[..1])
      rest = rest[1..]
    }
  }

  shown.text.add(rest)
  shown
}

const openings = ascii_set("<\{&")

// Where the shown text's byte at this offset came from.
pub fn Shown.source_of(self, offset: Size) -> Int {
  passed = @anchors.partition_point(anchor => anchor.shown <= offset)
  anchor = @anchors[..passed].last() else return offset
  anchor.source + offset - anchor.shown
}

// How many bytes some markup takes, and what it shows as.
data Markup { size: Int, shown: Text }

// The tag that the text starts with, such as <v Ann> or {\an8}.
fn tag_at(text: Str) -> Markup? {
  if not (text.starts_with("<") or text.starts_with(`{\`)) { return none }

  // Stopping at the next opening keeps a run of unclosed tags from taking quadratic time.
  tag = text[..(try text[1..].find_in(tag_edges)) + 2]
  if not (tag.ends_with(">") or tag.ends_with("}")) { return none }

  // A tag may be wrapped like any other text, but the < of "<5 people" mustn't hide all the speech
  // up to the next speaker's >>.
  has_name = tag[1].is_letter() or tag[1] is '/' | '\\'
  if tag.has(' ') and not (has_name and tag.size <= max_spaced_tag_bytes) { return none }
  Markup { size: tag.size, shown: if is_style(tag) { "" } else { " " } }
}

const tag_edges = ascii_set("<>\{}")
const max_spaced_tag_bytes = 200

// A style or a karaoke time may start inside a word. Other tags, such as <br>, come between words.
fn is_style(tag: Str) -> Bool {
  if tag.starts_with("\{") or tag[1].is_digit() { return true }
  inside = tag[1..].trim_prefix("/")
  styles.has(inside[..inside.bytes.skip(0, name_bytes)].lower_ascii())
}

const styles: List<Text> = ["b", "c", "em", "font", "i", "lang", "s", "span", "strong", "u"]

// The character reference that the text starts with, such as &amp; or &#39;.
fn reference_at(text: Str) -> Markup? {
  if not text.starts_with("&") { return none }
  end = text.bytes.skip(1, name_bytes)
  if text.get(end) != ';' { return none }
  if text[1] != '#' {
    return Markup { size: end + 1, shown: try html.entity(text[1..end]) }
  }

  // A number ends with its digits. Whatever else comes before the semicolon is ordinary text.
  digits_end = if text[2] is 'x' | 'X' {
    text.bytes.skip(3, hex_digits)
  } else {
    text.bytes.skip(2, digits)
  }

  size = if digits_end == end { end + 1 } else { digits_end }
  Markup { size, shown: html.unescape(text[..size]) }
}

const digits = ascii_set("0123456789")
const hex_digits = ascii_set("0123456789abcdefABCDEF")
const name_bytes = ascii_set_where(byte => byte.is_letter() or byte.is_digit() or byte == '#')
