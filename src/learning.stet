// The steps that change histories. Each one logs what it did, and has its show counted again.
part of library

fn Library.learn_from(edit self, name: Str, moves: Moves, may_start: Bool) {
  proved require not @pass.is_publishing()

  // A history is only given the text that was just read from its own transcript, or is pinned for
  // it.
  spec pinned = (old @pass).pinned
  claim before Store.add(_, _, known, version) { is_version_of(known, version, pinned) }
  claim before Store.add_copy(_, _, known, version, _) { is_version_of(known, version, pinned) }
  claim before Store.update(_, _, known, version) { is_version_of(known, version, pinned) }

  text = @version_to_learn(name) else return
  @shows_to_count.add(layout.show_of(name))
  if not @store.is_up_to_date(name, text) {
    if @pass.listing.has(layout.suggestions_for(name)) { @withdraw(name) }
    if renames.former_name(name, text, moves, @pass, @store, @folder) is some(former) {
      // It was renamed after a request, which needs the history under the old name.
      if @pass.pinned.has(former) { return }
      @follow_rename(former, name)
    }

    if @store.is_new(name) and @store.original_of(name, text) is some(original) {
      @store.add_copy(@folder, name, text, original)
      @note("{name}: new, a copy of {original}")
    } else {
      if @store.is_new(name)
          and (not may_start or @pass.is_awaited(name, () => store.wording_of(name, text))) {
        return
      }

      @record_version(name, text)
    }
  }

  if not @pass.pinned.has(name) { @seen[name] = @pass.listing[name] }
}

fn Library.version_to_learn(edit self, name: Str) -> Text? {
  if @pass.pinned.get(name) is some(text) { return text.value }
  if @seen.has(name) or @pass.unsettled.has(name) { none } else { @read_whole(name) }
}

fn Library.follow_rename(edit self, from: Str, to: Str) {
  proved require not @pass.is_publishing() and @shows_to_count.has(layout.show_of(to))
  claim @shows_to_count.has(layout.show_of(to))

  @shows_to_count.add(layout.show_of(from))

  // If a working copy that's moved over its original kept its own votes, the episode would vote
  // twice.
  if @store.has(to) { @store.absorb(@folder, from, to) } else { @store.rename(@folder, from, to) }
  @note("{to}: moved from {from}")
}

fn Library.record_version(edit self, name: Str, text: Str) {
  proved require @shows_to_count.has(layout.show_of(name))

  if not @store.has(name) {
    @store.add(@folder, name, text)
    @note("{name}: new")
    return
  }

  outcome = @store.update(@folder, name, text)
  if outcome is :unchanged { return }
  corrections = @store.correction_count(name).with_noun("correction", "corrections")
  @note("{name}: {system.unquoted_line("{outcome.name.replace("_", " ")}, {corrections}")}")
}

fn Library.mark(edit self, name: Str, mark: Mark) {
  proved require not @pass.is_publishing()

  @shows_to_count.add(layout.show_of(name))
  @store.mark(@folder, name, mark)
  if mark is :sign_off { @note("{name}: signed off") } else { @note("{name}: reopened") }
}

// departures.stet says what these two do, and why they come in this order.
fn Library.follow_departures(edit self, moves: Moves) {
  proved require not @pass.is_publishing()
  claim identical(@pass, old @pass)

  // These may be halfway through a save, or have been renamed to a file that hasn't been read yet.
  var pending = copy @pass.unsettled
  for name in @pass.unsettled { pending.extend(moves.former_names(name)) }

  @hand_over_to_kin(pending)
  @merge_twins(pending)
}

fn Library.hand_over_to_kin(edit self, pending: Set<Text>) {
  proved require not @pass.is_publishing()

  listed = @pass.listing.keys().sorted_by(name => @pass.listing[name].modified)
  handovers = @store.handovers(name => @is_gone(name, pending), listed)
  for handover in handovers {
    // It waits for a file that hasn't been read, and may be its new name or its copy.
    if @pass.may_have_missed_a_file_of(@store, handover.size) { continue }
    if @pass.is_awaited(handover.gone, () => handover.latest.value) { continue }

    @shows_to_count.add(layout.show_of(handover.gone))
    @store.hand_over(@folder, handover)
    if handover.moves_anything() {
      @note("{handover.gone}: gone, and handed over to its copies")
    }
  }
}

fn Library.merge_twins(edit self, pending: Set<Text>) {
  proved require not @pass.is_publishing()

  present = @seen.keys().sorted_by(name => @seen[name].modified)
  found = @store.twins(name => @is_gone(name, pending), present)
  for twins in found {
    if @pass.may_have_missed_a_file_of(@store, @pass.listing[twins.present].size) { continue }
    @shows_to_count.extend([layout.show_of(twins.gone), layout.show_of(twins.present)])
    @forget_published(twins.present)  // Which of its words were typed may change.
    @store.merge(@folder, twins)
    @note("{twins.present}: same episode as {twins.gone}, which has gone")
  }
}

fn Library.is_gone(self, name: Str, pending: Set<Text>) -> Bool {
  not (@pass.listing.has(name) or pending.has(name))
}

fn Library.note(self, line: LogLine) {
  if not @is_quiet { Log.line(line) }
}

// The rest of this file defines the terms of the claims above.

spec fn was_just_read(transcript: Str, text: Str) -> Bool {
  last io.Folder.read_text(_, name, _) returned contents and name == transcript and contents == text
}

spec fn is_version_of(transcript: Str, text: Str, pinned: Map<Text, Frozen<Text>>) -> Bool {
  if pinned.get(transcript) is some(held) {
    held.value == text
  } else {
    was_just_read(transcript, text)
  }
}
