// Brings a folder of transcripts up to date: learns from the ones that have changed, and then makes
// the suggestions files match. Each pass starts from what's on the disk, so it also repairs
// whatever a crash, a missed event or a careless hand has left.
//
// A `Library` holds what lasts from one pass to the next, and hands each step to the code that does
// it. passes.stet describes the steps.
part learning, publishing

import io
import system
import ./history { Mark }
import ./layout
import ./moves { Moves }
import ./passes { Listing, Pass }
import ./private_folder
import ./problems { Problems }
import ./renames
import ./requests
import ./shows { Show }
import ./store { Store }
import ./suggestions
import ./verdicts { Verdict }

pub type Library {
  pub readonly folder: io.Folder,
  min_votes: Int,
  is_quiet: Bool,  // It logs nothing but problems.
  store: Store,
  pass: Pass = Pass.new(),
  // The transcripts whose current version has been learned from, as they were when they were read.
  seen: Map<Text, io.Stat> = Map(),
  shows: Map<Text, Show> = Map(),
  // The shows whose histories may have changed since they were last counted.
  shows_to_count: Set<Text> = Set(),
  problems: Problems = Problems.new(),
}
  // A show's lessons are those of its histories as they are now, unless it's due to be counted.
  claim every name, show in @shows {
    @shows_to_count.has(name) or @store.teaches(show.lessons, name, @min_votes)
  }

  // Suggestions are only written once every show has been counted.
  claim if @pass.is_publishing() { @shows_to_count.is_empty() }

pub fn Library.open(take folder: io.Folder, min_votes: Int, is_quiet: Bool = false) -> Library {
  private_folder.make(folder)
  store = Store.open(folder)
  var library = Library { folder, min_votes, is_quiet, store }
  library.sync_folders()
  library
}

// A run that was killed may have left a rename that isn't on the disk yet. This run would find that
// file in order and leave it, and a power cut could then bring back the one before.
fn Library.sync_folders(edit self) {
  @folder.sync(layout.request_folder)
  @folder.sync(layout.state_folder)
  @folder.sync()
  for name, stat in @list().0 {
    if stat.kind is :folder and not layout.is_hidden(name) {
      @folder.sync(name) catch e { @problems.log(e) }
    }
  }
}

pub fn Library.has_problems(self) -> Bool { not @problems.is_empty() }

// Withdraws a transcript's suggestions at once, and has it read again even if its size and time
// turn out to be the same.
pub fn Library.expect_new_version(edit self, name: Str) {
  @pass.unsettle(name)
  _ = @seen.swap_remove(name)

  // One that hasn't been seen may have suggestions too, from an earlier run or before events were
  // lost.
  if layout.format_of(name) is none { return }
  if (@folder.exists(layout.suggestions_for(name)) catch _ { true }) { @withdraw(name) }
}

pub fn Library.expect_any_change(edit self) { @seen.clear() }

// Plans a pass, for `step` to carry out. The `unsettled` transcripts may be halfway through a save,
// so nothing is learned from them.
pub fn Library.begin_pass(edit self, unsettled: Set<Text> = Set()) {
  require not @is_in_pass()

  @problems.begin_pass()
  (listing, has_gaps) = @list()
  @seen.retain((name, stat) => listing.get(name) == stat)
  for _, edit show in @shows {
    show.published.retain((name, stat) => {
      @seen.has(name) and listing.get(layout.suggestions_for(name)) == stat
    })
  }

  @pass = Pass.new(listing, has_gaps, unsettled, requests.pending(@folder))
  @pass.plan_learning(@store, edit @seen)
}

pub fn Library.is_in_pass(self) -> Bool { not @pass.steps.is_empty() }

// Does one transcript's worth of the pass, so that a watcher can attend to events in between.
//
// Trouble with one transcript or its suggestions is logged, and the others carry on. This fails if
// a history can't be read or saved, since the votes in memory may then differ from those on disk.
pub fn Library.step(edit self, moves: Moves = Moves.new()) {
  match @pass.next_step() else return {
    :hasten(name) => @pass.hasten(@store, @folder, name)
    :learn(name) => if @pass.has_saves or not moves.former_names(name).is_empty() {
      @learn_from(name, moves, may_start: false)
    }
    :peek(name) => if not @seen.has(name) { @pass.peek(@store, @folder, name) }
    :start(name) => @learn_from(name, moves, may_start: true)
    :take_up_request => @pass.take_up_request(@store, edit @seen)
    :mark(name, mark) => @mark(name, mark)
    :close_request => @pass.close_request(@folder)
    :follow_departures => @follow_departures(moves)
    :count => @plan_judging(@count_votes())
    :weigh(name) => @shows[layout.show_of(name)].weigh(@store, @folder, name)
    :judge(shows) => {
      for name in shows { _ = @shows[name].judge(@store, name, @min_votes) }
      @plan_publishing()
    }
    :withdraw(name) => @withdraw(name)
    :publish(name) => if @seen.has(name) { @publish(name) }
  }
}

// Also returns whether something was left out that a later pass may be able to list.
fn Library.list(edit self) -> (Listing, Bool) {
  var failures = List<io.Error>()
  entries = @folder.walk(
    enter: name => not layout.is_hidden(name),
    on_failure: (_, failure) => failures.push(failure),
  )
  for failure in failures { @problems.log(failure) }
  has_gaps = failures.any(failure => failure.reason is not :denied)
  (Map.of(entries, entry => (entry.name, entry.stat)), has_gaps)
}

// Returns the shows that were due.
fn Library.count_votes(edit self) -> List<Text> {
  claim @shows_to_count.is_empty()

  due = replace(edit @shows_to_count, Set())
  for name in due {
    invariant every other, show in @shows {
      _rest.has(other) or @store.teaches(show.lessons, other, @min_votes)
    }

    @shows.get_or_insert(name, Show.new()).count(@store, name, @min_votes)
  }

  due.keys()
}

fn Library.plan_judging(edit self, counted: [Text]) {
  proved require @pass.steps.is_empty() and @shows_to_count.is_empty()

  var unweighed = List<Text>()
  for name in counted {
    unweighed.append(@shows[name].prepare_weighing(@store, name))
  }

  @pass.plan_judging(unweighed, counted)
}

// The verdicts of each show by its histories, even if all of its transcripts have gone.
pub fn Library.judge_all(edit self) -> Map<Text, List<Verdict>> {
  var judged = Map<Text, List<Verdict>>()
  for name in @store.shows() {
    is_counted = @shows.has(name) and not @shows_to_count.has(name)
    edit show = @shows.get_or_insert(name, Show.new())
    if not is_counted { show.count(@store, name, @min_votes) }
    for transcript in show.prepare_weighing(@store, name) {
      show.weigh(@store, @folder, transcript)
    }

    judged[name] = show.judge(@store, name, @min_votes)
  }

  judged
}

// Fails unless the transcript is complete, and is still as it was listed.
pub fn read_unchanged(folder: io.Folder, name: Str, listed: io.Stat) -> Text {
  if folder.is_open_for_writing(name) == true { fail folder.error(name, :busy) }
  text = folder.read_text(name)
  if folder.stat(name) != listed { fail folder.error(name, :changed) }
  text
}

// Returns none if the transcript can't be read, and logs why.
fn Library.read_whole(edit self, name: Str) -> Text? {
  read_unchanged(@folder, name, @pass.listing[name]) catch e {
    @problems.log(e)
    none
  }
}
