// What's remembered of one transcript: the machine's version and the latest one. Its corrections
// are the difference between those two, so the saves in between can't add up, and a correction
// that was undone isn't there.
import bytes { Bytes }
import ./changes { Change }
import ./regeneration
import ./tokens { Format }
import ./words

pub data Draft { original: Text, latest: Text }

pub type History {
  pub readonly draft: Draft,
  // The last edited draft that a regeneration replaced, in case someone puts it back.
  replaced: Draft? = none,
}

pub History is Bytes

// What a new version turned out to be. It's `extended` if words were only added at the end of a
// transcript that nobody has edited, as by a machine that's still listening.
pub type Outcome = unchanged | emptied | restored | extended | regenerated | edited

pub fn History.new(text: Str) -> History {
  claim result.draft.original == text and result.draft.latest == text

  History { draft: Draft { original: text, latest: text } }
}

// Everything that editors have changed, and not changed back.
pub fn History.edits(self, format: Format) -> Set<Change> {
  claim if @draft.latest == @draft.original { result.is_empty() }

  if @draft.latest == @draft.original { return Set() }
  original = words.parse(@draft.original, format)
  changes.compare(original.words, words.parse(@draft.latest, format).words).changes
}

pub fn History.record(edit self, text: Str, format: Format) -> Outcome {
  // Saving the same text again changes nothing.
  claim if text == old @draft.latest { result is :unchanged and self == old self }

  // An editor's save is always measured against the machine's version.
  claim if result is :edited {
    @draft.original == old @draft.original and @draft.latest == text
  }

  // Going back to the machine's version takes back every correction.
  claim if text == old @draft.original { @edits(format).is_empty() }

  // A regenerated transcript has no corrections, and later ones are measured against it.
  claim if result is :regenerated { @edits(format).is_empty() and @draft.original == text }

  outcome = @classify(text, format)
  match outcome {
    :unchanged | :emptied => {}
    :edited => @draft.latest = text
    :restored => @replace_draft(@replaced.take() else panic("there's a draft to restore"))
    :extended | :regenerated => @replace_draft(Draft { original: text, latest: text })
  }

  outcome
}

fn History.replace_draft(edit self, take draft: Draft) {
  previous = replace(edit @draft, draft)
  if previous.latest != previous.original { @replaced = previous }
}

fn History.classify(self, text: Str, format: Format) -> Outcome {
  if text == @draft.latest { return :unchanged }
  if text == @draft.original { return :edited }
  if @replaced is some(draft) and text == draft.latest { return :restored }

  // A failed save often leaves an empty file, which shouldn't cost the episode its history.
  after = words.parse(text, format)
  if after.words.is_empty() { return :emptied }

  before = words.parse(@draft.latest, format)
  if only_grew(before.words, after.words) and @edits(format).is_empty() { return :extended }
  if regeneration.is_regeneration(before, after) { :regenerated } else { :edited }
}

fn only_grew(before: [words.Word], after: [words.Word]) -> Bool {
  before.size < after.size and every at in 0..before.size { before[at].text == after[at].text }
}
