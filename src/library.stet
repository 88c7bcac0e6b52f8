// Brings a folder of transcripts up to date: learns from the ones that have changed, and then makes
// the suggestions files match. Each pass starts from what's on the disk, so it also repairs
// whatever a crash, a missed event or a careless hand has left.
import io
import system
import ./history { Mark }
import ./layout
import ./moves { Moves }
import ./passes { Listing, Pass }
import ./problems { Problems }
import ./renames
import ./requests
import ./shows { Show }
import ./store { Store }
import ./suggestions
import ./verdicts { Verdict }

pub type Library {
  pub readonly folder: io.Folder,
  min_votes: Int,
  is_quiet: Bool,  // It logs nothing but problems.
  store: Store,
  pass: Pass = Pass.new(),
  // The transcripts whose current version has been learned from, as they were when they were read.
  seen: Map<Text, io.Stat> = Map(),
  shows: Map<Text, Show> = Map(),
  // The shows whose histories may have changed since they were last counted.
  shows_to_count: Set<Text> = Set(),
  problems: Problems = Problems.new(),
}
  // A show's lessons are those of its histories as they are now, unless it's due to be counted.
  claim every name, show in @shows {
    @shows_to_count.has(name) or @store.teaches(show.lessons, name, @min_votes)
  }

  // Suggestions are only written once every show has been counted.
  claim if @pass.is_publishing() { @shows_to_count.is_empty() }

spec fn was_just_read(transcript: Str, text: Str) -> Bool {
  last io.Folder.read_text(_, name, _) returned contents and name == transcript and contents == text
}

spec fn is_version_of(transcript: Str, text: Str, pinned: Map<Text, Frozen<Text>>) -> Bool {
  if pinned.get(transcript) is some(held) {
    held.value == text
  } else {
    was_just_read(transcript, text)
  }
}

pub fn Library.open(take folder: io.Folder, min_votes: Int, is_quiet: Bool = false) -> Library {
  requests.make_folder(folder)
  store = Store.open(folder)
  var library = Library { folder, min_votes, is_quiet, store }
  library.sync_folders()
  library
}

// A run that was killed may have left a rename that isn't on the disk yet. This run would find that
// file in order and leave it, and a power cut could then bring back the one before.
fn Library.sync_folders(edit self) {
  @folder.sync(layout.request_folder)
  @folder.sync(layout.state_folder)
  @folder.sync()
  for name, stat in @list().0 {
    if stat.kind is :folder and not layout.is_hidden(name) {
      @folder.sync(name) catch e { @problems.log(e) }
    }
  }
}

pub fn Library.has_problems(self) -> Bool { not @problems.is_empty() }

// Withdraws a transcript's suggestions at once, and has it read again even if its size and time
// turn out to be the same.
pub fn Library.expect_new_version(edit self, name: Str) {
  @pass.unsettle(name)
  _ = @seen.swap_remove(name)

  // One that hasn't been seen may have suggestions too, from an earlier run or before events were
  // lost.
  if layout.format_of(name) is none { return }
  if (@folder.exists(layout.suggestions_for(name)) catch _ { true }) { @withdraw(name) }
}

pub fn Library.expect_any_change(edit self) { @seen.clear() }

// Plans a pass, for `step` to carry out. The `unsettled` transcripts may be halfway through a save,
// so nothing is learned from them.
pub fn Library.begin_pass(edit self, unsettled: Set<Text> = Set()) {
  require not @is_in_pass()

  @problems.begin_pass()
  (listing, has_gaps) = @list()
  @seen.retain((name, stat) => listing.get(name) == stat)
  for _, edit show in @shows {
    show.published.retain((name, stat) => {
      @seen.has(name) and listing.get(layout.suggestions_for(name)) == stat
    })
  }

  @pass = Pass.new(listing, has_gaps, unsettled, requests.pending(@folder))
  @pass.plan_learning(@store, edit @seen)
}

pub fn Library.is_in_pass(self) -> Bool { not @pass.steps.is_empty() }

// Does one transcript's worth of the pass, so that a watcher can attend to events in between.
//
// Trouble with one transcript or its suggestions is logged, and the others carry on. This fails if
// a history can't be read or saved, since the votes in memory may then differ from those on disk.
pub fn Library.step(edit self, moves: Moves = Moves.new()) {
  match @pass.next_step() else return {
    :hasten(name) => @pass.hasten(@store, @folder, name)
    :learn(name) => if @pass.has_saves or not moves.former_names(name).is_empty() {
      @learn_from(name, moves, may_start: false)
    }
    :peek(name) => if not @seen.has(name) { @pass.peek(@store, @folder, name) }
    :start(name) => @learn_from(name, moves, may_start: true)
    :take_up_request => @pass.take_up_request(@store, edit @seen)
    :mark(name, mark) => @mark(name, mark)
    :close_request => @pass.close_request(@folder)
    :follow_departures => @follow_departures(moves)
    :count => @plan_judging(@count_votes())
    :weigh(name) => @shows[layout.show_of(name)].weigh(@store, @folder, name)
    :judge(shows) => {
      for name in shows { _ = @shows[name].judge(@store, name, @min_votes) }
      @plan_publishing()
    }
    :withdraw(name) => @withdraw(name)
    :publish(name) => if @seen.has(name) { @publish(name) }
  }
}

// Also returns whether something was left out that a later pass may be able to list.
fn Library.list(edit self) -> (Listing, Bool) {
  var failures = List<io.Error>()
  entries = @folder.walk(
    enter: name => not layout.is_hidden(name),
    on_failure: (_, failure) => failures.push(failure),
  )
  for failure in failures { @problems.log(failure) }
  has_gaps = failures.any(failure => failure.reason is not :denied)
  (Map.of(entries, entry => (entry.name, entry.stat)), has_gaps)
}

fn Library.learn_from(edit self, name: Str, moves: Moves, may_start: Bool) {
  proved require not @pass.is_publishing()

  // A history is only given the text that was just read from its own transcript, or is pinned for
  // it.
  spec pinned = (old @pass).pinned
  claim before Store.add(_, _, known, version) { is_version_of(known, version, pinned) }
  claim before Store.add_copy(_, _, known, version, _) { is_version_of(known, version, pinned) }
  claim before Store.update(_, _, known, version) { is_version_of(known, version, pinned) }

  text = @version_to_learn(name) else return
  @shows_to_count.add(layout.show_of(name))
  if not @store.is_up_to_date(name, text) {
    if @pass.listing.has(layout.suggestions_for(name)) { @withdraw(name) }
    if renames.former_name(name, text, moves, @pass, @store, @folder) is some(former) {
      // It was renamed after a request, which needs the history under the old name.
      if @pass.pinned.has(former) { return }
      @follow_rename(former, name)
    }

    if @store.is_new(name) and @store.original_of(name, text) is some(original) {
      @store.add_copy(@folder, name, text, original)
      @note("{name}: new, a copy of {original}")
    } else {
      if @store.is_new(name)
          and (not may_start or @pass.is_awaited(name, () => store.wording_of(name, text))) {
        return
      }

      @record_version(name, text)
    }
  }

  if not @pass.pinned.has(name) { @seen[name] = @pass.listing[name] }
}

fn Library.version_to_learn(edit self, name: Str) -> Text? {
  if @pass.pinned.get(name) is some(text) { return text.value }
  if @seen.has(name) or @pass.unsettled.has(name) { none } else { @read_whole(name) }
}

fn Library.follow_rename(edit self, from: Str, to: Str) {
  proved require not @pass.is_publishing() and @shows_to_count.has(layout.show_of(to))
  claim @shows_to_count.has(layout.show_of(to))

  @shows_to_count.add(layout.show_of(from))

  // If a working copy that's moved over its original kept its own votes, the episode would vote
  // twice.
  if @store.has(to) { @store.absorb(@folder, from, to) } else { @store.rename(@folder, from, to) }
  @note("{to}: moved from {from}")
}

// A move may be a copy and a later removal, so that a pass sees both names. Without this, the
// removed one would keep votes that nobody could take back.
fn Library.follow_departures(edit self, moves: Moves) {
  proved require not @pass.is_publishing()
  claim identical(@pass, old @pass)

  // These may be halfway through a save, or have been renamed to a file that hasn't been read yet.
  var pending = copy @pass.unsettled
  for name in @pass.unsettled { pending.extend(moves.former_names(name)) }

  listed = @pass.listing.keys().sorted_by(name => @pass.listing[name].modified)
  handovers = @store.handovers(name => @is_gone(name, pending), listed)
  for handover in handovers {
    if @pass.may_have_missed_a_file_of(@store, handover.size) { continue }
    if @pass.is_awaited(handover.gone, () => handover.latest.value) { continue }
    @shows_to_count.add(layout.show_of(handover.gone))
    @store.hand_over(@folder, handover)
    if handover.moves_anything() {
      @note("{handover.gone}: gone, and handed over to its copies")
    }
  }

  present = @seen.keys().sorted_by(name => @seen[name].modified)
  found = @store.twins(name => @is_gone(name, pending), present)
  for twins in found {
    if @pass.may_have_missed_a_file_of(@store, @pass.listing[twins.present].size) { continue }
    @shows_to_count.extend([layout.show_of(twins.gone), layout.show_of(twins.present)])
    @forget_published(twins.present)  // Which of its words were typed may change.
    @store.merge(@folder, twins)
    @note("{twins.present}: same episode as {twins.gone}, which has gone")
  }
}

fn Library.is_gone(self, name: Str, pending: Set<Text>) -> Bool {
  not (@pass.listing.has(name) or pending.has(name))
}

fn Library.record_version(edit self, name: Str, text: Str) {
  proved require @shows_to_count.has(layout.show_of(name))

  if not @store.has(name) {
    @store.add(@folder, name, text)
    @note("{name}: new")
    return
  }

  outcome = @store.update(@folder, name, text)
  if outcome is :unchanged { return }
  corrections = @store.correction_count(name).with_noun("correction", "corrections")
  @note("{name}: {system.unquoted_line("{outcome.name.replace("_", " ")}, {corrections}")}")
}

// Fails unless the transcript is complete, and is still as it was listed.
pub fn read_unchanged(folder: io.Folder, name: Str, listed: io.Stat) -> Text {
  if folder.is_open_for_writing(name) == true { fail folder.error(name, :busy) }
  text = folder.read_text(name)
  if folder.stat(name) != listed { fail folder.error(name, :changed) }
  text
}

// Returns none if the transcript can't be read, and logs why.
fn Library.read_whole(edit self, name: Str) -> Text? {
  read_unchanged(@folder, name, @pass.listing[name]) catch e {
    @problems.log(e)
    none
  }
}

fn Library.mark(edit self, name: Str, mark: Mark) {
  proved require not @pass.is_publishing()

  @shows_to_count.add(layout.show_of(name))
  @store.mark(@folder, name, mark)
  if mark is :sign_off { @note("{name}: signed off") } else { @note("{name}: reopened") }
}

// Returns the shows that were due.
fn Library.count_votes(edit self) -> List<Text> {
  claim @shows_to_count.is_empty()

  due = replace(edit @shows_to_count, Set())
  for name in due {
    invariant every other, show in @shows {
      _rest.has(other) or @store.teaches(show.lessons, other, @min_votes)
    }

    @shows.get_or_insert(name, Show.new()).count(@store, name, @min_votes)
  }

  due.keys()
}

fn Library.plan_judging(edit self, counted: [Text]) {
  proved require @pass.steps.is_empty() and @shows_to_count.is_empty()

  var unweighed = List<Text>()
  for name in counted {
    unweighed.append(@shows[name].prepare_weighing(@store, name))
  }

  @pass.plan_judging(unweighed, counted)
}

// The verdicts of each show by its histories, even if all of its transcripts have gone.
pub fn Library.judge_all(edit self) -> Map<Text, List<Verdict>> {
  var judged = Map<Text, List<Verdict>>()
  for name in @store.shows() {
    is_counted = @shows.has(name) and not @shows_to_count.has(name)
    edit show = @shows.get_or_insert(name, Show.new())
    if not is_counted { show.count(@store, name, @min_votes) }
    for transcript in show.prepare_weighing(@store, name) {
      show.weigh(@store, @folder, transcript)
    }

    judged[name] = show.judge(@store, name, @min_votes)
  }

  judged
}

fn Library.plan_publishing(edit self) {
  proved require @pass.steps.is_empty() and @shows_to_count.is_empty()

  unreviewed = Set.of(@seen.keys().filter(name => not @show_of(name).reviewed.has(name)))
  unwanted = @pass.listing.keys()
    .filter_map(name => copy try layout.transcript_of(name))
    .filter(name => not unreviewed.has(name))
  outdated = unreviewed.keys().filter(name => not @show_of(name).published.has(name))
  @pass.plan_publishing(unwanted, outdated)
}

fn Library.publish(edit self, transcript: Str) {
  proved require @shows_to_count.is_empty()

  claim before io.Folder.save(_, name, _, _, _) {
    layout.is_own_file(name) and layout.format_of(name) is none
  }

  // What's saved beside a transcript is made from the text that was just read from it, and from
  // just the lessons that the histories of its show teach.
  claim before io.Folder.save(_, name, contents, _, _) {
    name == layout.suggestions_for(transcript)
      and layout.format_of(transcript) is some(format)
      and (old @shows).get(layout.show_of(transcript)) is some(known)
      and (old @store).teaches(known.lessons, layout.show_of(transcript), old @min_votes)
      and last io.Folder.read_text(_, source, _) returned text
      and source == transcript
      and contents == suggestions.file_text(
        text,
        format,
        known.lessons,
        known.withheld,
        (old @store).typed_in(transcript),
      )
  }

  text = @read_whole(transcript) else return @withdraw(transcript)
  format = layout.format_of(transcript) else panic("only transcripts are seen")
  edit show = @shows[layout.show_of(transcript)]
  contents =
    suggestions.file_text(text, format, show.lessons, show.withheld, @store.typed_in(transcript))
  name = layout.suggestions_for(transcript)
  {
    // Saving the same text again would disturb an editor who has the file open.
    existing = @folder.read(name) catch io.Error { reason: :missing, .. } { [] }
    if existing != contents.bytes { @folder.save(name, contents) }
    if @folder.stat(name) is some(saved) { show.published[transcript] = saved }
  } catch e {
    @problems.log(e)
    @withdraw(transcript)  // No suggestions are better than an older version's.
  }
}

fn Library.withdraw(edit self, transcript: Str) {
  @forget_published(transcript)
  @folder.remove(layout.suggestions_for(transcript)) catch e { @problems.log(e) }
}

// Has the next pass work out a transcript's suggestions again.
fn Library.forget_published(edit self, transcript: Str) {
  edit show = @shows.get(layout.show_of(transcript)) else return
  _ = show.published.swap_remove(transcript)
}

fn Library.show_of(self, transcript: Str) -> read Show { @shows[layout.show_of(transcript)] }

fn Library.note(self, line: LogLine) {
  if not @is_quiet { Log.line(line) }
}
