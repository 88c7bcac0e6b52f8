// What becomes of a transcript that has gone, and wasn't found under a new name. Its history stays,
// since votes outlive a removal. But it may live on in other files, as when it was converted, or
// moved by copying it and removing it later. Undoing a fix in those has to take the vote back.
//
// A pass does two things about that, in this order:
//
// 1. A *handover* is for every transcript that has gone. Its *kin*, which are those in its show
//    with its machine's words, in any format, take over the edits that they came with. It gives
//    those up, along with any that its kin have made or undone themselves. Its sign-off passes to
//    the kin that have just its words. Its history keeps the rest, and is marked as gone, so that
//    a new copy may take its name.
// 2. A *merge* is for one that has a *twin*: a file in its show and format that stands in for all
//    of it. The two are left with one history. Twins needn't be kin, since a file that was first
//    seen with the edited text has that as its machine's version.
//
// The handover comes first because a merge removes the history, or gives it to the twin. Its other
// copies could then inherit nothing, and a fix that they still have would lose its vote as soon as
// the twin undid it.
part of store

// An heir gets some of the edits that it had borrowed.
data Share { heir: Text, edits: Set<Change> }

pub type Handover {
  pub readonly gone: Text,
  // Its latest version's words, and its size in bytes.
  pub readonly latest: Frozen<Wording>,
  pub readonly size: Size,
  shares: List<Share>,
  released: Set<Change>,  // The edits that are to count in it no longer.
  signed: List<Text>,     // The transcripts that its sign-off passes to.
}
  // Votes and sign-offs stay in their show.
  claim every share in @shares { layout.show_of(share.heir) == layout.show_of(@gone) }
  claim every heir in @signed { layout.show_of(heir) == layout.show_of(@gone) }

pub fn Handover.moves_anything(self) -> Bool { not (@released.is_empty() and @signed.is_empty()) }

// The transcripts that are still there.
data Survivors {
  by_machine: Map<Digest, List<Text>>,
  // When each was saved, as a place in their order, and the last such place of each show's texts.
  saved_at: Map<Text, Int> = Map(),
  last_saved: Map<(Text, Digest), Int> = Map(),
  numbers: Set<Int> = Set(),
}

// `present` is in the order that the files were last saved.
pub fn Store.handovers(self, is_gone: fn(Str) -> Bool, present: [Text]) -> List<Handover> {
  known = present.filter(name => @has(name))
  var survivors = Survivors { by_machine: known.group_by(name => @summaries[name].machine.digest) }

  for at, name in known {
    survivors.saved_at[name] = at
    survivors.last_saved[(copy layout.show_of(name), @summaries[name].digest)] = at
    survivors.numbers.add(@summaries[name].number)
  }

  @summaries.filter_map((name, _) => if is_gone(name) { @handover(name, survivors) } else { none })
}

fn Store.handover(self, gone: Str, survivors: Survivors) -> Handover? {
  summary = @summaries[gone]
  alike = survivors.by_machine.get(summary.machine.digest)
  kin = alike.map(names => names.filter(name => @are_kin(gone, name))) else []
  if kin.is_empty() and summary.has_gone { return none }

  left = Set.of(summary.own)
  held = left.intersection(Set.of(kin.flat_map(name => @summaries[name].own)))
  undone = left.intersection(Set.of(kin.flat_map(name => @summaries[name].undone)))

  var shares = List<Share>(), released = held.union(undone)
  for heir in kin.filter(name => @may_inherit(name, gone, survivors)) {
    var edits = left.intersection(Set.of(@summaries[heir].borrowed))

    // A copy whose own original went earlier only gets what would have nowhere else to count.
    if @summaries[heir].source != summary.number { edits = edits.difference(held) }
    released.add_all(edits)
    if not edits.is_empty() { shares.push(Share { heir, edits }) }
  }

  signed =
    kin.filter(name => summary.is_signed_off and @summaries[name].latest.matches(summary.latest))
  if released.is_empty() and signed.is_empty() and summary.has_gone { return none }
  Handover { gone, latest: summary.latest, size: summary.size, shares, released, signed }
}

fn Store.are_kin(self, name: Str, other: Str) -> Bool {
  @summaries[name].machine.matches(@summaries[other].machine)
    and layout.show_of(name) == layout.show_of(other)
}

fn Store.may_inherit(self, name: Str, gone: Str, survivors: Survivors) -> Bool {
  if @summaries[name].source is some(number) and survivors.numbers.has(number) { return false }

  // A move may be a copy and a later removal. So the last file that was saved with the very text of
  // the one that has gone stands in for it, and the earlier ones in its format stay backups.
  text = (copy layout.show_of(gone), @summaries[gone].digest)
  moved_at = survivors.last_saved.get(text) else return true
  survivors.saved_at[name] >= moved_at or format_of(name) != format_of(gone)
}

// The heirs are saved first, so that if this stops halfway, the next pass finishes it.
pub fn Store.hand_over(edit self, folder: io.Folder, handover: Handover) {
  claim @differs_only_within(old self, layout.show_of(handover.gone))

  for share in handover.shares {
    var record = @record_of(folder, share.heir)
    record.history.take_over(share.edits)
    @save_changes(folder, record)
  }

  for heir in handover.signed { @mark(folder, heir, :sign_off) }

  var record = @record_of(folder, handover.gone)
  if not handover.signed.is_empty() { record.history.mark(:pass_on) }
  record.has_gone = true
  record.history.release(handover.released, format_of(handover.gone))
  @save_changes(folder, record)
}

// The edits that a transcript has had and `updated` lacks, if they still count in one of its kin.
// Undoing one spelling undoes the other too, unless `updated` has that.
fn Store.undone_in(self, name: Str, updated: History) -> List<Change> {
  summary = @summaries[name]
  var had = Set.of(summary.own + summary.borrowed + summary.undone)
  if had.is_empty() { return [] }

  spelled = Set.of(had.keys().flat_map(change => change.spellings()))
  var held = Set<Change>()
  for other, theirs in @summaries {
    if theirs.machine.digest == summary.machine.digest and other != name and @are_kin(name, other) {
      held.extend(theirs.own.filter(change => spelled.has(change)))
    }
  }

  if held.is_empty() { return [] }
  edits = updated.edits(format_of(name))
  lost = had.difference(edits)
  held.difference(edits).keys().filter(change => change.spellings().any(it => lost.has(it)))
}

// A transcript that has gone, and the one that stands in for it.
pub data Twins { gone: Text, present: Text }

// `present` is in the order that the files were last saved.
pub fn Store.twins(self, is_gone: fn(Str) -> Bool, present: [Text]) -> List<Twins> {
  var by_version = Map<Digest, List<Text>>()
  for name in present {
    summary = @summaries.get(name) else continue
    by_version.get_or_insert(summary.digest, []).push(name)
    by_version.get_or_insert(summary.original_digest, []).push(name)
  }

  @summaries.filter_map((gone, summary) => {
    if not is_gone(gone) { return none }
    var found = List<Text>()
    for digest in [summary.original_digest, summary.digest] {
      if by_version.get(digest) is some(names) {
        found.append(names.filter(name => @is_twin(gone, name)))
      }
    }

    // There may be backups too, which have no edits of their own, and were saved before this move
    // began.
    edited = found.last_where(name => @summaries[name].has_own_edits())
    Twins { gone, present: try (edited else found.last()) }
  })
}

// The other has its edited text, or has made all of its corrections to the same machine's version.
// An unedited transcript may only be out for editing, so a copy of the machine's text isn't enough.
fn Store.is_twin(self, name: Str, other: Str) -> Bool {
  if layout.show_of(name) != layout.show_of(other) or format_of(name) != format_of(other) {
    return false
  }

  (gone, present) = (@summaries[name], @summaries[other])
  if gone.digest == present.digest { return gone.has_edits() or present.has_edits() }

  // A sign-off stays with the last version, if no other has its words.
  if gone.is_signed_off { return false }
  gone.has_own_edits() and gone.original_digest == present.original_digest and present.covers(gone)
}

// Whether this has been edited itself, and votes for every correction that the other does.
fn Summary.covers(self, other: Summary) -> Bool {
  @has_own_edits() and Set.of(@corrections()).has_all(Set.of(other.corrections()))
}

// What a merge does with the history of the twin that has gone.
type Fate = replaces_other | absorbed | forgotten

fn fate_of(gone: Summary, present: Summary) -> Fate {
  // A twin with other text has made all of its corrections, or it wouldn't be one.
  if gone.digest != present.digest { return :forgotten }

  // It was renamed. Its history came first, has handed nothing over, and has all of the votes.
  is_original = gone.number < present.number and gone.borrowed.is_empty()
  if is_original and gone.covers(present) { return :replaces_other }

  // It was a working copy or a backup. Its fixes may not count in the other yet, as when it was
  // copied back in a save that was taken for a regeneration.
  if present.covers(gone) { :forgotten } else { :absorbed }
}

// Leaves the twins with one history, under the name that's still in use.
pub fn Store.merge(edit self, folder: io.Folder, twins: Twins) {
  require @has(twins.gone) and @has(twins.present) and twins.gone != twins.present
  claim @differs_only_in(old self, [twins.gone, twins.present])
  claim if succeeds { @draft_of(twins.gone) is none }

  Twins { gone, present } = twins

  // Either history may be the one that's kept, so both get a sign-off of the text that they share.
  if @summaries[gone].digest == @summaries[present].digest
      and @is_signed_off(gone) != @is_signed_off(present) {
    @mark(folder, if @is_signed_off(gone) { present } else { gone }, :sign_off)
  }

  match fate_of(@summaries[gone], @summaries[present]) {
    :replaces_other => {
      // If this stops halfway, the next pass finds a new name with the same text.
      @forget(folder, present)
      @rename(folder, gone, present)
    }
    :absorbed => @absorb(folder, gone, present)
    :forgotten => @forget(folder, gone)
  }
}
