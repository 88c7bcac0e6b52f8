// Finds where a show's lessons apply in a transcript, and writes the text of its suggestions file.
import codec
import sha256
import ./changes { without_case }
import ./tokens { Format, Position }
import ./votes { Lesson }
import ./words { Word }

// Says to apply lessons[lesson] to the words that start at words[word].
data Suggestion { word: Size, lesson: Size }

pub fn file_text(transcript: Str, format: Format, lessons: [Lesson]) -> Text {
  speech = words.parse(transcript, format)
  spoken = speech.words
  found = find_matches(spoken.map(without_case), lessons)
    .filter(place => not is_already_made(spoken, place.word, lessons[place.lesson].correction))

  // The checksum lets a reader tell a file that went stale while the watcher was stopped.
  var text = "# Suggestions for the version with SHA-256 {codec.hex(sha256.sha256(transcript))}\n"
  if found.is_empty() { text.add("# There are none yet.\n") }
  for suggestion in found {
    start = speech.positions[suggestion.word]
    text.add(describe(start, spoken[suggestion.word..], lessons[suggestion.lesson]))
  }

  text
}

fn describe(start: Position, spoken: [Word], lesson: Lesson) -> Text {
  heard = spoken[..lesson.correction.from.size].map(word => word.text).join(" ")
  fix = lesson.correction.to.join(" ")
  episodes = lesson.votes().with_noun("episode", "episodes")
  "{start.line}:{start.column}: \"{heard}\" -> \"{fix}\" ({episodes})\n"
}

spec fn points_to_its_phrase(suggestion: Suggestion, heard: [Text], lessons: [Lesson]) -> Bool {
  if suggestion.lesson >= lessons.size { return false }
  phrase = lessons[suggestion.lesson].correction.from
  end = suggestion.word + phrase.size
  end <= heard.size and heard[suggestion.word..end] == phrase
}

// `heard` is the transcript's words in lower case. The matches are in the transcript's order, and
// rivals for one place have the most votes first.
fn find_matches(heard: [Text], lessons: [Lesson]) -> List<Suggestion> {
  claim every suggestion in result { points_to_its_phrase(suggestion, heard, lessons) }

  index = by_first_word(lessons)
  var found = List<Suggestion>()
  for at, word in heard {
    candidates = index.get(word) else continue
    for lesson in candidates {
      phrase = lessons[lesson].correction.from
      if at + phrase.size <= heard.size and heard[at..at + phrase.size] == phrase {
        found.push(Suggestion { word: at, lesson })
      }
    }
  }

  found
}

fn by_first_word(lessons: [Lesson]) -> Map<Text, List<Size>> {
  var order = List.filled_by(lessons.size, at => Size(at))
  order.sort_by(
    at => (-lessons[at].votes(), lessons[at].correction.to, lessons[at].correction.from)
  )
  var index = Map<Text, List<Size>>()
  for at in order {
    index.get_or_insert(lessons[at].correction.from[0], []).push(at)
  }

  index
}

// Since matching ignores capitals, "jon" -> "Jon Smith" also matches inside "Jon Smith" itself.
fn is_already_made(spoken: [Word], start: Size, correction: changes.Change) -> Bool {
  fix = correction.to
  any first in max(start + correction.from.size - fix.size, 0)..start + 1 {
    first + fix.size <= spoken.size
      and every at in 0..fix.size { spoken[first + at].text == fix[at] }
  }
}
