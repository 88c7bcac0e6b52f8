// What's remembered of one transcript: the machine's version and the latest one. Its corrections
// are the difference between those two, so the saves in between can't add up, and a correction
// that was undone isn't there.
import bytes { Bytes }
import unicode
import ./changes { Change, have_same_words, was_made }
import ./regeneration
import ./tokens { Format }
import ./wording { Wording }
import ./words { spoken_in }

// How far a save may be from a replaced version, and still be an edit of it.
const max_later_changes = 9

pub data Draft {
  original: Text,
  latest: Text,
  // A copy starts with its original's machine's version, which may be in another format.
  other_format: Format? = none,
  // The edits that a copy came with, and in how many places it has had them ever since. They count
  // through the transcript that they were made in, and not here. The same goes for the edits that
  // a transcript has handed over.
  borrowed: Map<Change, Int> = Map(),
}

pub type History {
  pub readonly draft: Draft,
  // The last edited draft that a regeneration replaced, in case someone puts it back.
  replaced: Draft? = none,
  // Whether an editor signed off the latest version, or one that it's an edit of.
  pub readonly is_signed_off: Bool = false,
  was_replaced_signed_off: Bool = false,
  // The last version that was replaced while it was signed off with no edits. If it took the place
  // of `replaced`, signing off could cost that one its votes.
  approved: Text? = none,
}

pub History is Bytes

// What a new version turned out to be. It's `extended` if words were only added or completed at the
// end of a transcript that nobody has edited, as by a machine that's still listening or uploading.
pub type Outcome =
  | unchanged
  | emptied
  | restored
  | restored_and_edited
  | extended
  | regenerated
  | edited

pub fn History.new(text: Str) -> History {
  claim result.draft.original == text and result.draft.latest == text
  claim not result.is_signed_off

  History { draft: Draft { original: text, latest: text } }
}

// Starts the history of a transcript in `copy_format` that has the words of this one's latest
// version.
pub fn History.for_copy(self, format: Format, text: Str, copy_format: Format) -> History {
  claim result.draft.latest == text and result.draft.heard(copy_format) == @draft.heard(format)

  // Copying casts no vote, and signs nothing off.
  claim if result.draft.survey(copy_format) returns survey { survey.own.is_empty() }
  claim not result.is_signed_off

  machine_format = @draft.other_format else format
  other_format = if machine_format == copy_format { none } else { machine_format }
  var draft = Draft { ..@draft, latest: text, other_format }
  draft.borrowed = draft.places(copy_format)
  History { draft }
}

// The words of the machine's version.
pub fn Draft.heard(self, format: Format) -> List<words.Word> {
  spoken_in(@original, @other_format else format)
}

fn Draft.is_original(self, text: Str) -> Bool { text == @original and @other_format is none }

// Everything that editors have changed, and not changed back.
pub fn Draft.edits(self, format: Format) -> Set<Change> {
  // Each one turns words of the machine's version into the words that the latest has there.
  claim every change in result { was_made(change, @heard(format), spoken_in(@latest, format)) }

  claim if @is_original(@latest) { result.is_empty() }
  claim if not @is_original(@latest) {
    result.is_empty() == have_same_words(@heard(format), spoken_in(@latest, format))
  }

  if @is_original(@latest) { return Set() }
  changes.compare(@heard(format), spoken_in(@latest, format)).changes
}

pub fn Draft.places(self, format: Format) -> Map<Change, Int> {
  claim every _, count in result { count >= 1 }

  changes.places(@heard(format), spoken_in(@latest, format))
}

fn Draft.without_borrowed(self, edits: Set<Change>, format: Format) -> Set<Change> {
  claim edits.has_all(result)
    and every change in edits { result.has(change) or @borrowed.has(change) }
  claim if not @borrowed.is_empty() and @places(format) == @borrowed { result.is_empty() }

  if @borrowed.is_empty() { return edits }
  places = @places(format)
  var own = Set<Change>()
  for change in edits {
    if places[change] > (@borrowed.get(change) else 0) { own.add(change) }
  }

  own
}

// An edit that's undone is no longer borrowed, so it counts if it's made again.
fn Draft.set_latest(edit self, text: Str, format: Format) {
  @latest = text
  if @borrowed.is_empty() { return }
  places = @places(format)
  @borrowed = Map.of_pairs(
    @borrowed.filter_map((change, count) => (copy change, min(count, try places.get(change))))
  )
}

// What's worth keeping in memory about a draft.
pub data Survey {
  machine: Frozen<Wording>,
  latest: Frozen<Wording>,
  own: List<Change> = [],       // The edits that count here.
  borrowed: List<Change> = [],  // The rest of its edits.
  typed: List<Int> = [],        // The positions of the words that all of those changed or added.
}

// This shares the reading of each version, which is most of the time that the program takes to
// start.
pub fn Draft.survey(self, format: Format) -> Survey {
  claim result.machine.value == Wording.of(@heard(format))

  // Nothing but an edit counts here, and every edit does unless it's borrowed.
  claim if @edits(format) returns edits {
    (every change in result.own { edits.has(change) })
      and every change in edits { result.own.has(change) or @borrowed.has(change) }
  }

  claim if @places(format) returns places {
    if places == @borrowed { result.own.is_empty() }
  }

  claim result.typed
    == if @is_original(@latest) {
      []
    } else {
      changes.compare(@heard(format), spoken_in(@latest, format)).typed
    }

  heard = @heard(format)
  machine = Frozen.of(Wording.of(heard))
  if @is_original(@latest) { return Survey { machine, latest: machine } }

  said = spoken_in(@latest, format)
  changes.Comparison { changes: edits, typed, .. } = changes.compare(heard, said)
  own = @without_borrowed(edits, format)
  latest = Frozen.of(Wording.of(said))
  Survey { machine, latest, own: own.keys(), borrowed: edits.difference(own).keys(), typed }
}

// Whether the text is this draft after a little more editing, and not some machine's work.
fn Draft.is_continued_by(self, text: Str, format: Format) -> Bool {
  claim result == continues(text, self, format)

  (before, after) = (words.parse(@latest, format), words.parse(text, format))
  if regeneration.is_regeneration(before, after) { return false }
  if changes.compare(before.words, after.words).changes.size > max_later_changes { return false }
  kept = Draft { ..self, latest: text }.edits(format)
  @edits(format).any(change => change.is_correction() and kept.has(change))
}

// The text would be an ordinary edit of the draft, with under 10 different changes, and still has
// one of its corrections.
spec fn continues(text: Str, draft: Draft, format: Format) -> Bool {
  not regeneration.is_regeneration(words.parse(draft.latest, format), words.parse(text, format))
    and changes.compare(spoken_in(draft.latest, format), spoken_in(text, format)).changes.size < 10
    and any change in draft.edits(format) {
      change.is_correction() and Draft { ..draft, latest: text }.edits(format).has(change)
    }
}

pub fn History.edits(self, format: Format) -> Set<Change> { @draft.edits(format) }

pub fn History.record(edit self, text: Str, format: Format) -> Outcome {
  // Saving the same text again changes nothing.
  claim if text == old @draft.latest { result is :unchanged and self == old self }

  // Any other version that has words becomes the latest.
  claim @draft.latest == text or (spoken_in(text, format).is_empty() and self == old self)

  // An editor's save is always measured against the machine's version.
  claim if result is :edited {
    @draft.original == old @draft.original and @draft.latest == text
  }

  // Going back to the machine's version takes back every correction, and so does going back to its
  // words in any layout.
  claim if (old @draft).is_original(text) { @edits(format).is_empty() }
  claim if (old @draft).heard(format) returns machine
      and spoken_in(text, format) returns saved
      and @edits(format) returns edits {
    if not saved.is_empty() and have_same_words(machine, saved) { edits.is_empty() }
  }

  // Rewrapping or retiming the latest version neither adds a correction nor takes one away.
  claim if tokens.spoken(text, format) == tokens.spoken(old @draft.latest, format) {
    @draft.original == old @draft.original
      and if (old self).edits(format) returns had and @edits(format) returns has { has == had }
  }

  // A regenerated transcript has no corrections, and later ones are measured against it.
  claim if result is :regenerated | :extended {
    @edits(format).is_empty() and @draft.original == text
  }

  // An unedited transcript whose text only grows is still unedited, wherever it had been cut,
  // unless that brings overwritten work back.
  claim if text.starts_with(old @draft.latest) and result is not :restored | :restored_and_edited {
    if (old self).edits(format) returns had and @edits(format) returns has {
      not had.is_empty() or has.is_empty()
    }
  }

  // A save that looks like a regeneration is never taken for an editor's corrections.
  claim if result is :edited {
    not regeneration.is_regeneration(
      words.parse(old @draft.latest, format),
      words.parse(text, format),
    )
  }

  // No corrections are overwritten wholesale without being kept, so that they can be put back.
  claim if not spoken_in(text, format).is_empty()
      and not (old self).edits(format).is_empty()
      and regeneration.is_regeneration(
        words.parse(old @draft.latest, format),
        words.parse(text, format),
      ) {
    text == old @draft.latest or @replaced == old @draft
  }

  // A restored version has just the corrections that it had when it was replaced.
  claim if result is :restored { old @replaced == @draft }

  // A save that carries on from the replaced version is measured against that one's machine's
  // version, and no other save is.
  claim if result is :restored_and_edited {
    old @replaced is some(work)
      and continues(text, work, format)
      and @draft.original == work.original
  }

  claim if result is :regenerated | :extended and old @replaced is some(work) {
    not continues(text, work, format)
      or have_same_words((old @draft).heard(format), spoken_in(text, format))
  }

  // A sign-off lasts through edits, and comes back with the work that it was given to.
  claim if result is :unchanged | :emptied | :edited { @is_signed_off == old @is_signed_off }
  claim if result is :restored | :restored_and_edited {
    @is_signed_off == old @was_replaced_signed_off
  }

  // It never covers a machine's later text, unless that has the very words that were signed off.
  claim if result is :regenerated | :extended and @is_signed_off {
    old @approved is some(signed)
      and have_same_words(spoken_in(signed, format), spoken_in(text, format))
  }

  spec before = @draft
  outcome = @classify(text, format)
  match outcome {
    :unchanged | :emptied => {}
    :edited => @draft.set_latest(text, format)
    :restored | :restored_and_edited => {
      work = @replaced.take() else panic("there's a draft to restore")
      is_signed_off = replace(edit @was_replaced_signed_off, false)
      @replace_draft(work, format, is_signed_off)
      if outcome is :restored_and_edited { @draft.set_latest(text, format) }
    }
    :extended | :regenerated => {
      is_signed_off = @approved is some(signed)
        and changes.are_alike(spoken_in(signed, format), spoken_in(text, format))
      @replace_draft(Draft { original: text, latest: text }, format, is_signed_off)
    }
  }

  // Without this step, the claims above need a much longer search.
  proof if tokens.spoken(text, format) == tokens.spoken(before.latest, format) {
    layout_changes_no_edits(before, @draft, format)
  }

  outcome
}

// Takes in a working copy. The version that it began with is a save like any other, but what was
// done to it since is known to be editing, however much it adds up to. One that began as a copy of
// an edited transcript has the machine's version already, and takes this one's place.
//
// If it `is_same_episode`, the move is as good as a save, and makes new edits this one's own.
pub fn History.absorb(edit self, working_copy: Draft, format: Format, is_same_episode: Bool) {
  claim @draft.latest == working_copy.latest
  claim @draft.original
    == if working_copy.came_with_edits() {
      working_copy.original
    } else {
      (old self).after_saving(working_copy.original, format).draft.original
    }

  if working_copy.came_with_edits() {
    var draft = copy working_copy
    if is_same_episode {
      draft.borrowed.retain((change, _) => @draft.borrowed.has(change))
    }

    is_signed_off = @has_signed_off_work_on(draft.heard(format), format)
    (before, after) = (words.parse(@draft.latest, format), words.parse(draft.latest, format))
    if regeneration.is_regeneration(before, after) {
      @replace_draft(draft, format, is_signed_off)
    } else {
      @draft = draft
      @is_signed_off = is_signed_off
    }
  } else {
    self = @after_saving(working_copy.original, format)
    @draft.set_latest(working_copy.latest, format)
  }
}

fn Draft.came_with_edits(self) -> Bool { @other_format is not none or not @borrowed.is_empty() }

// Whether the latest version or an overwritten one is signed off, and began with these words.
fn History.has_signed_off_work_on(self, heard: [words.Word], format: Format) -> Bool {
  (@is_signed_off and changes.are_alike(@draft.heard(format), heard))
    or @kept_sign_offs(format).any(machine => machine.matches(Wording.of(heard)))
}

// The machine's words of each overwritten version whose sign-off would come back with it.
pub fn History.kept_sign_offs(self, format: Format) -> List<Wording> {
  var machines = List<Wording>()
  if @was_replaced_signed_off and @replaced is some(work) {
    machines.push(Wording.of(work.heard(format)))
  }

  if @approved is some(text) { machines.push(Wording.of(spoken_in(text, format))) }
  machines
}

// A change to a transcript's sign-offs. The last two also end those of its overwritten versions.
pub type Mark = sign_off | pass_on | reopen | reopen_overwritten

pub fn History.mark(edit self, mark: Mark) {
  // The versions stay as they were, and so do their votes.
  claim identical(@draft, old @draft) and identical(@replaced, old @replaced)
  claim @is_signed_off
    == (mark is :sign_off or (mark is :reopen_overwritten and old @is_signed_off))

  if mark is not :reopen_overwritten { @is_signed_off = mark is :sign_off }
  if mark is :reopen | :reopen_overwritten {
    @was_replaced_signed_off = false
    @approved = none
  }
}

// Has these edits count here, as the transcript that they were borrowed from has gone.
pub fn History.take_over(edit self, edits: Set<Change>) {
  @draft.borrowed.retain((change, _) => not edits.has(change))
}

// Has these edits count here no longer.
pub fn History.release(edit self, edits: Set<Change>, format: Format) {
  for change, count in @draft.places(format) {
    if edits.has(change) { @draft.borrowed[change] = count }
  }
}

// Earlier versions of the program read some words differently, and lined versions up differently.
// This marks as borrowed the edits that are now found among the words of those that no longer are.
pub fn History.renew_borrowed(edit self, format: Format) {
  places = @draft.places(format)
  stale = @draft.borrowed.keys().filter(change => not places.has(change))
  @draft.borrowed.retain((change, _) => places.has(change))

  known = Set.of(stale.flat_map(change => bare_words(change)))
  for change, count in places {
    if known.has_all(Set.of(bare_words(change))) {
      _ = @draft.borrowed.get_or_insert(change, count)
    }
  }
}

fn bare_words(change: Change) -> List<Text> {
  (change.from + change.to)
    .map(word => copy unicode.trim_where(word, unicode.is_punctuation_or_symbol))
    .filter(word => not word.is_empty())
}

// This lets other modules' claims refer to what `record` does.
pub fn History.after_saving(self, text: Str, format: Format) -> History {
  var next = copy self
  _ = next.record(text, format)
  next
}

proof fn layout_changes_no_edits(one: Draft, other: Draft, format: Format) {
  require one.original == other.original and one.other_format == other.other_format
  require tokens.spoken(one.latest, format) == tokens.spoken(other.latest, format)

  claim if one.edits(format) returns had and other.edits(format) returns has { has == had }

  // The edits depend only on the words, and these are the same.
  words.layout_is_ignored(one.latest, other.latest, format)
}

fn History.replace_draft(edit self, take draft: Draft, format: Format, is_signed_off: Bool) {
  previous = replace(edit @draft, draft)
  was_signed_off = replace(edit @is_signed_off, is_signed_off)
  if not previous.edits(format).is_empty() {
    @replaced = previous
    @was_replaced_signed_off = was_signed_off
  } else if was_signed_off {
    @approved = previous.latest
  }
}

// Decides what a save is. The first of these that fits applies:
// 1. It's the latest version again, the machine's very text, or a file without words.
// 2. It brings back the work that was overwritten. That would otherwise look like a machine's text,
//    since it's as far from what overwrote it as that was from it.
// 3. A machine has added to a transcript that nobody has edited.
// 4. It's a regeneration or an edit, by how much has changed.
pub fn History.classify(self, text: Str, format: Format) -> Outcome {
  claim (result is :unchanged) == (text == @draft.latest)
  claim if @draft.is_original(text) { result is :unchanged | :edited | :regenerated }
  claim if result is :emptied { spoken_in(text, format).is_empty() }
  claim if result is :restored {
    @replaced is some(draft)
      and text == draft.latest
      and not have_same_words(@draft.heard(format), spoken_in(text, format))
  }

  claim if result is :restored_and_edited {
    @replaced is some(draft)
      and continues(text, draft, format)
      and not have_same_words(@draft.heard(format), spoken_in(text, format))
  }

  claim if result is :regenerated | :extended and @replaced is some(draft) {
    not continues(text, draft, format)
      or have_same_words(@draft.heard(format), spoken_in(text, format))
  }

  claim if tokens.spoken(text, format) == tokens.spoken(@draft.latest, format) {
    result is :unchanged | :emptied | :edited
  }

  claim if result is :edited {
    not regeneration.is_regeneration(words.parse(@draft.latest, format), words.parse(text, format))
  }

  if text == @draft.latest { return :unchanged }
  (before, after) = (words.parse(@draft.latest, format), words.parse(text, format))

  // This is an undo, or else the same machine has been run again.
  if @draft.is_original(text) { return edit_or_regeneration(before, after) }

  // A failed save often leaves an empty file, which shouldn't cost the episode its history.
  if after.words.is_empty() { return :emptied }

  // Without this step, the claim about layout needs a much longer search.
  prove if tokens.spoken(text, format) == tokens.spoken(@draft.latest, format) {
    before.words == after.words and have_same_words(before.words, after.words)
  }

  is_extended = @draft.is_extended_by(text, format, before.words, after.words)
  is_machine_like = is_extended or regeneration.is_regeneration(before, after)
  if @restoration_by(text, format, before.words, after.words, is_machine_like) is some(outcome) {
    return outcome
  }

  if is_extended { :extended } else if is_machine_like { :regenerated } else { :edited }
}

// How a save brings the overwritten work back, if it does. `before` has the words of the latest
// version, and `after` those of the text.
fn History.restoration_by(
  self,
  text: Str,
  format: Format,
  before: [words.Word],
  after: [words.Word],
  is_machine_like: Bool,
) -> Outcome? {
  claim if result is some(outcome) {
    @replaced is some(draft)
      and not have_same_words(@draft.heard(format), after)
      and match outcome {
        :restored => text == draft.latest and not have_same_words(before, after)
        :restored_and_edited => is_machine_like and continues(text, draft, format)
        else => false
      }
  }

  claim if result is none and is_machine_like and @replaced is some(draft) {
    not continues(text, draft, format) or have_same_words(@draft.heard(format), after)
  }

  work = try @replaced

  // Its very text does, however small the change is, unless that only rewraps the latest version.
  is_exact = text == work.latest and not changes.are_alike(before, after)

  // So does a little more editing of it, unless that could as well be an edit of the latest.
  is_near = is_machine_like and work.is_continued_by(text, format)
  if not (is_exact or is_near) { return none }

  // Going back to the machine's words is an undo, even if the replaced version had them too.
  if changes.are_alike(@draft.heard(format), after) { return none }
  if is_exact { :restored } else { :restored_and_edited }
}

// Whether a machine has only added to the end. That takes two tests, as each misses what the other
// finds. A recognizer that's still listening may write its file afresh, with other line breaks or
// times, so only the words show that it grew. An upload may have been cut inside a word, a time or
// a tag, as in "we all ta", so only the bytes show that it was completed.
fn Draft.is_extended_by(
  self,
  text: Str,
  format: Format,
  before: [words.Word],
  after: [words.Word],
) -> Bool {
  claim if before == after { not result }

  (only_adds_words(before, after) and @edits(format).is_empty())
    or (before != after and @only_adds_bytes(text, format))
}

fn only_adds_words(before: [words.Word], after: [words.Word]) -> Bool {
  before.size < after.size and every at in 0..before.size { before[at].text == after[at].text }
}

// Whether the text is the machine's with more at its end, and that changes its words.
fn Draft.only_adds_bytes(self, text: Str, format: Format) -> Bool {
  if not text.starts_with(@latest) { return false }

  // An upload that was started again may have been cut sooner than the first time. That looked like
  // an edit, but this text has all of the first try too.
  is_retry =
    @other_format is none and @original.starts_with(@latest) and text.starts_with(@original)
  (is_retry or @edits(format).is_empty())
    and not changes.are_alike(@heard(format), spoken_in(text, format))
}

fn edit_or_regeneration(before: words.Speech, after: words.Speech) -> Outcome {
  if regeneration.is_regeneration(before, after) { :regenerated } else { :edited }
}
