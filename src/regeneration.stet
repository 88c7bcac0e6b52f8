// Tells a transcript that a machine has written again from one that an editor has worked on.
//
// A new run of speech recognition hears mostly the same words, so the share that changed isn't
// enough to go by. What gives it away is many different changes in one save, most of all when the
// cues were cut afresh too. An editor's find-and-replace counts as one change.
import diff
import ./changes
import ./words { Speech }

// Fewer different changes than this are never suspicious, however short the transcript is.
const min_scattered_changes = 10

// A save is a regeneration once it has a different change for every so many words.
const words_per_change = 20
const words_per_change_if_recut = 100

pub fn is_regeneration(before: Speech, after: Speech) -> Bool {
  // However much the timestamps change, a save with the same words isn't one.
  claim if changes.have_same_words(before.words, after.words) { not result }

  // One that keeps under half of the words is, and so is one with ten different changes, if that's
  // one for every 20 words.
  spec found = changes.compare(before.words, after.words)
  spec longer = max(before.words.size, after.words.size)
  claim if 2 * found.kept < longer { result }
  claim if found.changes.size >= 10 and 20 * found.changes.size >= longer { result }

  comparison = changes.compare(before.words, after.words)
  size = max(before.words.size, after.words.size)
  if comparison.kept * 2 < size { return true }

  count = comparison.changes.size
  if count < min_scattered_changes { return false }
  count * words_per_change >= size
    or (count * words_per_change_if_recut >= size and is_recut(before.times, after.times))
}

// Whether most cues have new lengths. Shifting them all, or nudging a few, doesn't do that.
fn is_recut(before: [Int], after: [Int]) -> Bool {
  (old_lengths, new_lengths) = (intervals(before), intervals(after))
  kept = diff.items(old_lengths, new_lengths).count(step => step is :same(_, _))
  kept * 2 < min(old_lengths.size, new_lengths.size)
}

// Leaves out the zeros between cues that touch, since any two versions have those in common.
fn intervals(times: [Int]) -> List<Int> {
  var found = List<Int>()
  for at in 1..times.size {
    if times[at] != times[at - 1] { found.push(times[at] - times[at - 1]) }
  }

  found
}
