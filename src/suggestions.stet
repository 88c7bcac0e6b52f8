// Finds where a show's lessons apply in a transcript, and writes the text of its suggestions file.
import codec
import sha256
import unicode
import ./changes { Change, without_case }
import ./tokens { Format }
import ./votes { Lesson }
import ./words { Speech, Word }

// Says to apply lessons[lesson] to the words that start at words[word].
data Suggestion { word: Size, lesson: Size }

// `typed` has the positions of the words that editors changed or added.
pub fn file_text(
  transcript: Str,
  format: Format,
  lessons: [Lesson],
  withheld: Set<Change>,
  typed: Set<Int>,
) -> Text {
  // The file names this version, and has a line for each suggestion and for nothing else.
  spec parsed = words.parse(transcript, format)
  claim result
    == "# Suggestions for the version with SHA-256 "
      + codec.hex(sha256.sha256(transcript))
      + "\n"
      + lines_for(find_offers(parsed.words, lessons, withheld, typed), parsed, lessons)

  speech = words.parse(transcript, format)

  // The checksum lets a reader tell a file that went stale while the watcher was stopped.
  heading = "# Suggestions for the version with SHA-256 {codec.hex(sha256.sha256(transcript))}\n"
  heading + describe_all(find_offers(speech.words, lessons, withheld, typed), speech, lessons)
}

fn find_offers(
  spoken: [Word],
  lessons: [Lesson],
  withheld: Set<Change>,
  typed: Set<Int>,
) -> List<Suggestion> {
  claim every place: Suggestion {
    result.has(place)
      == (applies(place, spoken, lessons, typed)
        and not withheld.has(lessons[place.lesson].correction))
  }

  claim result.all_distinct(place => place)

  find_suggestions(spoken, lessons, typed)
    .filter(place => not withheld.has(lessons[place.lesson].correction))
}

// How many places each correction would be suggested in, if it were offered.
pub fn count_places(spoken: [Word], corrections: [Change], typed: Set<Int>) -> List<Int> {
  lessons = corrections.map(correction => Lesson { correction, episodes: Set() })
  var counts = List.filled(corrections.size, 0)
  for place in find_suggestions(spoken, lessons, typed) { counts[place.lesson] += 1 }
  counts
}

fn find_suggestions(spoken: [Word], lessons: [Lesson], typed: Set<Int>) -> List<Suggestion> {
  // Every place that has a lesson's misheard phrase, in words that no editor typed, and doesn't
  // have its fix yet in either spelling, is listed once. No other place is.
  claim every place: Suggestion { result.has(place) == applies(place, spoken, lessons, typed) }
  claim result.all_distinct(place => place)

  find_matches(spoken.map(without_case), lessons)
    .filter(place => is_left(spoken, place.word, lessons[place.lesson].correction, typed))
}

fn is_left(spoken: [Word], start: Size, correction: Change, typed: Set<Int>) -> Bool {
  claim result
    == (not has_either_spelling(spoken, start, correction)
      and are_untyped(start, correction.from.size, typed))

  not is_already_made(spoken, start, correction)
    and not (correction.other_spelling() is some(other) and is_already_made(spoken, start, other))
    and every at in start..start + correction.from.size { not typed.has(at) }
}

fn describe_all(found: [Suggestion], speech: Speech, lessons: [Lesson]) -> Text {
  claim result == lines_for(found, speech, lessons)

  if found.is_empty() { return "# There are none yet.\n" }
  var text = ""
  for suggestion in found { text.add(describe(suggestion, speech, lessons)) }
  text
}

fn describe(suggestion: Suggestion, speech: Speech, lessons: [Lesson]) -> Text {
  claim result == line_for(suggestion, speech, lessons)

  (at, lesson) = (suggestion.word, lessons[suggestion.lesson])
  start = speech.positions[at]
  heard = speech.words[at..at + lesson.correction.from.size].map(word => word.text).join(" ")
  fix = if speech.words[at].starts_sentence and lesson.capital is some(capital) {
    capital.to.join(" ")
  } else {
    lesson.correction.to.join(" ")
  }

  episodes = lesson.votes().with_noun("episode", "episodes")
  "{start.line}:{start.column}: \"{heard}\" -> \"{fix}\" ({episodes})\n"
}

// `heard` is the transcript's words in lower case. The matches are in the transcript's order, and
// rivals for one place have the most votes first, and then go by their usual spellings.
fn find_matches(heard: [Text], lessons: [Lesson]) -> List<Suggestion> {
  claim every suggestion in result { points_to_its_phrase(suggestion, heard, lessons) }
  claim every place: Suggestion {
    if points_to_its_phrase(place, heard, lessons) { result.has(place) }
  }

  claim result.all_distinct(place => place)

  index = by_first_word(lessons)
  var found = List<Suggestion>()
  for at, word in heard {
    candidates = index.get(word) else continue
    for tried, lesson in candidates {
      invariant every place: Suggestion {
        found.has(place)
          == (points_to_its_phrase(place, heard, lessons)
            and (place.word < at or (place.word == at and candidates[..tried].has(place.lesson))))
      }

      phrase = lessons[lesson].correction.from
      if at + phrase.size <= heard.size and heard[at..at + phrase.size] == phrase {
        found.push(Suggestion { word: at, lesson })
      }
    }
  }

  found
}

fn by_first_word(lessons: [Lesson]) -> Map<Text, List<Size>> {
  claim every at, lesson in lessons {
    lesson.correction.from.first() is some(word)
      and result.get(word) is some(listed)
      and listed.has(at)
  }

  claim every _, listed in result { listed.all_distinct(at => at) }

  var order = List.filled_by(lessons.size, at => Size(at))
  order.sort_by(
    at => (-lessons[at].votes(), lessons[at].correction.to, lessons[at].correction.from)
  )
  var index = Map<Text, List<Size>>()
  prove every at in 0..lessons.size { order.has(at) }
  prove order.all_distinct(at => at)
  for done, at in order {
    invariant every earlier in order[..done] {
      earlier < lessons.size
        and lessons[earlier].correction.from.first() is some(word)
        and index.get(word) is some(listed)
        and listed.has(earlier)
    }

    invariant every _, listed in index {
      listed.all_distinct(each => each) and every earlier in listed { order[..done].has(earlier) }
    }

    index.get_or_insert(lessons[at].correction.from[0], []).push(at)
  }

  index
}

// Since matching ignores capitals, "jon" -> "Jon Smith" also matches inside "Jon Smith" itself.
fn is_already_made(spoken: [Word], start: Size, correction: Change) -> Bool {
  claim result == is_inside_fix(spoken, start, correction)

  fix = correction.to
  any first in max(start + correction.from.size - fix.size, 0)..start + 1 {
    first + fix.size <= spoken.size
      and every at in 0..fix.size { spoken[first + at].text == fix[at] }
  }
}

// The rest of this file defines the terms of the claims above.

spec fn points_to_its_phrase(suggestion: Suggestion, heard: [Text], lessons: [Lesson]) -> Bool {
  if suggestion.lesson >= lessons.size { return false }
  phrase = lessons[suggestion.lesson].correction.from
  end = suggestion.word + phrase.size
  end <= heard.size and heard[suggestion.word..end] == phrase
}

spec fn applies(place: Suggestion, spoken: [Word], lessons: [Lesson], typed: Set<Int>) -> Bool {
  if place.lesson >= lessons.size { return false }
  correction = lessons[place.lesson].correction
  place.word + correction.from.size <= spoken.size
    and (every at, word in correction.from { word == unicode.lower(spoken[place.word + at].text) })
    and not has_either_spelling(spoken, place.word, correction)
    and are_untyped(place.word, correction.from.size, typed)
}

spec fn are_untyped(start: Int, count: Int, typed: Set<Int>) -> Bool {
  every at: Int {
    if typed.has(at) { at < start or at >= start + count }
  }
}

spec fn has_either_spelling(spoken: [Word], start: Size, correction: Change) -> Bool {
  is_inside_fix(spoken, start, correction)
    or (correction.other_spelling() is some(other) and is_inside_fix(spoken, start, other))
}

// The phrase at `start` is within words that are exactly the correction's new ones.
spec fn is_inside_fix(spoken: [Word], start: Size, correction: Change) -> Bool {
  any first in 0..start + 1 {
    start + correction.from.size <= first + correction.to.size <= spoken.size
      and every at in 0..correction.to.size { spoken[first + at].text == correction.to[at] }
  }
}

spec fn lines_for(found: [Suggestion], speech: Speech, lessons: [Lesson]) -> [u8] {
  if found.is_empty() { return "# There are none yet.\n" }
  found.flat_map(place => line_for(place, speech, lessons))
}

// As in: 1:20: "cooper netties" -> "Kubernetes" (3 episodes)
spec fn line_for(place: Suggestion, speech: Speech, lessons: [Lesson]) -> [u8] {
  lesson = lessons.get(place.lesson) else return []
  start = speech.positions.get(place.word) else return []
  end = place.word + lesson.correction.from.size
  if end > speech.words.size { return [] }
  starts_sentence = speech.words.get(place.word)?.starts_sentence == true
  spelling = if starts_sentence { lesson.capital else lesson.correction } else { lesson.correction }
  signed_decimal(start.line)
    + ":"
    + signed_decimal(start.column)
    + ": \""
    + speech.words[place.word..end].map(word => word.text).join(" ")
    + "\" -> \""
    + spelling.to.join(" ")
    + "\" ("
    + decimal_with_commas(lesson.episodes.size)
    + if lesson.episodes.size == 1 { " episode)\n" } else { " episodes)\n" }
}
