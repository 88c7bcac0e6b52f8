// When a transcript goes, the others with its machine's words take over the edits that they have
// too. It would otherwise keep votes that nobody could take back. Its sign-off passes to those that
// have just its words. Its history is also marked, so that a new copy may take its name.
part of store

// An heir gets some of the edits that it had borrowed.
data Share { heir: Text, edits: Set<Change> }

pub type Handover {
  pub readonly gone: Text,
  // Its latest version's words, and its size in bytes.
  pub readonly latest: Frozen<Wording>,
  pub readonly size: Size,
  shares: List<Share>,
  released: Set<Change>,  // The edits that are to count in it no longer.
  signed: List<Text>,     // The transcripts that its sign-off passes to.
}
  // Votes and sign-offs stay in their show.
  claim every share in @shares { layout.show_of(share.heir) == layout.show_of(@gone) }
  claim every heir in @signed { layout.show_of(heir) == layout.show_of(@gone) }

pub fn Handover.moves_anything(self) -> Bool { not (@released.is_empty() and @signed.is_empty()) }

// The transcripts that are still there.
data Survivors {
  by_machine: Map<Digest, List<Text>>,
  // When each was saved, as a place in their order, and the last such place of each show's texts.
  saved_at: Map<Text, Int> = Map(),
  last_saved: Map<(Text, Digest), Int> = Map(),
  numbers: Set<Int> = Set(),
}

// `present` is in the order that the files were last saved.
pub fn Store.handovers(self, is_gone: fn(Str) -> Bool, present: [Text]) -> List<Handover> {
  known = present.filter(name => @has(name))
  var survivors = Survivors {
    by_machine: known.group_by(name => @summaries[name].machine.spelling),
  }

  for at, name in known {
    survivors.saved_at[name] = at
    survivors.last_saved[(copy layout.show_of(name), @summaries[name].digest)] = at
    survivors.numbers.add(@summaries[name].number)
  }

  @summaries.filter_map((name, _) => if is_gone(name) { @handover(name, survivors) } else { none })
}

fn Store.handover(self, gone: Str, survivors: Survivors) -> Handover? {
  summary = @summaries[gone]
  alike = survivors.by_machine.get(summary.machine.spelling)
  kin = alike.map(names => names.filter(name => @are_kin(gone, name))) else []
  if kin.is_empty() and summary.has_gone { return none }

  left = Set.of(summary.own)
  held = left.intersection(Set.of(kin.flat_map(name => @summaries[name].own)))
  undone = left.intersection(Set.of(kin.flat_map(name => @summaries[name].undone)))

  var shares = List<Share>(), released = held.union(undone)
  for heir in kin.filter(name => @may_inherit(name, gone, survivors)) {
    var edits = left.intersection(Set.of(@summaries[heir].borrowed))

    // A copy whose own original went earlier only gets what would have nowhere else to count.
    if @summaries[heir].source != summary.number { edits = edits.difference(held) }
    released.add_all(edits)
    if not edits.is_empty() { shares.push(Share { heir, edits }) }
  }

  signed =
    kin.filter(name => summary.is_signed_off and @summaries[name].latest.matches(summary.latest))
  if released.is_empty() and signed.is_empty() and summary.has_gone { return none }
  Handover { gone, latest: summary.latest, size: summary.size, shares, released, signed }
}

fn Store.are_kin(self, name: Str, other: Str) -> Bool {
  @summaries[name].machine.matches(@summaries[other].machine)
    and layout.show_of(name) == layout.show_of(other)
}

fn Store.may_inherit(self, name: Str, gone: Str, survivors: Survivors) -> Bool {
  if @summaries[name].source is some(number) and survivors.numbers.has(number) { return false }

  // A move may be a copy and a later removal. So the last file that was saved with the very text of
  // the one that has gone stands in for it, and the earlier ones in its format stay backups.
  text = (copy layout.show_of(gone), @summaries[gone].digest)
  moved_at = survivors.last_saved.get(text) else return true
  survivors.saved_at[name] >= moved_at or format_of(name) != format_of(gone)
}

// The heirs are saved first, so that if this stops halfway, the next pass finishes it.
pub fn Store.hand_over(edit self, folder: io.Folder, handover: Handover) {
  claim @differs_only_within(old self, layout.show_of(handover.gone))

  for share in handover.shares {
    var record = @record_of(folder, share.heir)
    record.history.take_over(share.edits)
    @save(folder, @summaries[share.heir].number, record)
  }

  for heir in handover.signed { @mark(folder, heir, :sign_off) }

  var record = @record_of(folder, handover.gone)
  if not handover.signed.is_empty() { record.history.mark(:pass_on) }
  record.has_gone = true
  record.history.release(handover.released, format_of(handover.gone))
  @save(folder, @summaries[handover.gone].number, record)
}

fn Store.record_of(self, folder: io.Folder, name: Str) -> Record {
  Record { ..load(folder, @summaries[name].number), name }
}

// The edits that a transcript has had and `updated` lacks, if they still count in one of its kin.
// Undoing one spelling undoes the other too, unless `updated` has that.
fn Store.undone_in(self, name: Str, updated: History) -> List<Change> {
  summary = @summaries[name]
  var had = Set.of(summary.own + summary.borrowed + summary.undone)
  if had.is_empty() { return [] }

  spelled = Set.of(had.keys().flat_map(change => change.spellings()))
  var held = Set<Change>()
  for other, theirs in @summaries {
    if theirs.machine.spelling == summary.machine.spelling
        and other != name
        and @are_kin(name, other) {
      held.extend(theirs.own.filter(change => spelled.has(change)))
    }
  }

  if held.is_empty() { return [] }
  edits = updated.edits(format_of(name))
  lost = had.difference(edits)
  held.difference(edits).keys().filter(change => change.spellings().any(it => lost.has(it)))
}
