// The plan for one pass over the library, and what that pass has found out so far. It's made of
// small steps, so that a watcher can attend to events between them.
part obeying

import io
import ./history { Mark }
import ./layout
import ./requests { Queued }
import ./store { Store }
import ./wording { Wording }

// Everything in the library, by name, apart from what's inside hidden folders.
pub type Listing = Map<Text, io.Stat>

// A pass takes its steps in this order. While there are requests, it goes back to learning after
// each one, and only goes on to `follow_departures` once it has learned what's on the disk now.
pub type Step =
  // Reads an unsettled save at once, if a request's version is its copy or it's a new copy itself.
  | hasten(Text)
  // Records a changed transcript. A new one is left unless it turns out to be renamed or a copy.
  | learn(Text)
  // Notes the words of a save that hasn't been learned from, so that its copies wait for it.
  | peek(Text)
  // Gives a new transcript a history, unless it has to wait.
  | start(Text)
  // Plans the oldest request's marks, or else the next round of learning.
  | take_up_request
  // Signs a transcript off or reopens it.
  | mark(Text, Mark)
  // Removes the request whose marks have been saved.
  | close_request
  // Passes on the votes and sign-offs of the transcripts that have gone.
  | follow_departures
  // Works out the lessons of each show that has changed, and plans their weighing and judging.
  | count
  // Finds which lessons a signed-off transcript is for, and which it's against.
  | weigh(Text)
  // Decides which of these shows' lessons are withheld, and plans the last two kinds of step.
  | judge(shows: List<Text>)
  // Removes a transcript's suggestions file.
  | withdraw(Text)
  // Brings a transcript's suggestions file up to date.
  | publish(Text)

pub type Pass {
  pub readonly steps: Deque<Step> = Deque(),
  pub readonly listing: Listing,
  // Something couldn't be listed or looked at, and a later pass may do better.
  has_gaps: Bool,
  // The transcripts that may be halfway through a save.
  pub readonly unsettled: Set<Text>,
  // A known transcript may have changed. Otherwise new ones needn't be read twice.
  pub readonly has_saves: Bool = false,
  // For each show, the words of the saves that this pass has had to leave for a later one.
  awaited: Map<Text, List<Wording>> = Map(),
  // The requests that are still to be carried out, and the versions that are learned from first,
  // whatever their transcripts hold by now.
  requests: Deque<Queued>,
  pub readonly pinned: Map<Text, Frozen<Text>> = Map(),
  // The words of the new transcripts among those, if their originals may be unsettled.
  wanted: List<Wording> = [],
}
  // A step that plans others is the last one so far.
  claim every at, step in @steps {
    step is not :take_up_request | :count | :judge(_) or at == @steps.size - 1
  }

  // Counting ends the learning, and suggestions are only written once it's done.
  claim if @is_publishing() {
    every step in @steps { follows_counting(step) }
  }

pub spec fn Pass.is_publishing(self) -> Bool {
  any step in @steps { step is :judge(_) | :publish(_) }
}

spec fn follows_counting(step: Step) -> Bool {
  step is :weigh(_) | :judge(_) | :withdraw(_) | :publish(_)
}

// It has no steps until some are planned.
pub fn Pass.new(
  take listing: Listing = Map(),
  has_gaps: Bool = false,
  take unsettled: Set<Text> = Set(),
  take requests: Deque<Queued> = Deque(),
) -> Pass {
  Pass { listing, has_gaps, unsettled, requests }
}

pub fn Pass.next_step(edit self) -> Step? { @steps.pop_front() }

pub fn Pass.unsettle(edit self, name: Str) { @unsettled.add(name) }

// `seen` has the transcripts that have been learned from as they are now. This takes out those that
// a request has another version of.
pub fn Pass.plan_learning(edit self, histories: Store, edit seen: Listing) {
  proved require @steps.is_empty()
  claim not @is_publishing()

  @awaited.clear()
  @pin_requested_versions()
  seen.retain((name, _) => not @pinned.has(name))
  var changed = @listing.keys().filter(name => {
    is_transcript(name, @listing[name]) and not (seen.has(name) or @pinned.has(name))
  })

  @plan_hastening(histories, changed.filter(name => @unsettled.has(name)))
  changed = @pinned.keys() + changed

  // New names go first, so that a renamed transcript claims its history before a known one with the
  // same text can be mistaken for it, and a copy finds its original before that moves on. They're
  // tried again at the end, since a copy may have been saved along with its original.
  changed.sort_by(name => (histories.has(name), not histories.is_new(name)))
  @has_saves = changed.any(name => not histories.is_new(name))
  for name in changed { @steps.push_back(:learn(name)) }

  // One that has come back may be the original of the others.
  arrivals =
    changed.filter(name => histories.is_new(name)).sorted_by(name => not histories.has(name))
  if not arrivals.is_empty() {
    for name in changed.filter(name => not histories.is_new(name)) { @steps.push_back(:peek(name)) }
  }

  for name in arrivals { @steps.push_back(:start(name)) }
  for name in arrivals { @steps.push_back(:peek(name)) }
  prove every step in @steps { step is :hasten(_) | :learn(_) | :peek(_) | :start(_) }
  if @has_requests_in_hand() {
    @steps.push_back(:take_up_request)
  } else {
    @steps.push_back(:follow_departures)
    @steps.push_back(:count)
  }
}

pub fn Pass.plan_judging(edit self, unweighed: [Text], shows: [Text]) {
  proved require @steps.is_empty()

  for name in unweighed { @steps.push_back(:weigh(name)) }
  @steps.push_back(:judge(shows))
}

// These are the transcripts whose suggestions files are to be removed, and to be written.
pub fn Pass.plan_publishing(edit self, unwanted: [Text], outdated: [Text]) {
  proved require @steps.is_empty()

  for name in unwanted { @steps.push_back(:withdraw(name)) }
  for name in outdated { @steps.push_back(:publish(name)) }
}

// Looks at a save that isn't ready to be learned from, so that its copy or its original can wait
// until it is.
pub fn Pass.peek(edit self, histories: Store, folder: io.Folder, name: Str) {
  if not @listing.has(name) { return }

  // It may be halfway through a save. If it stays unreadable, learning from it logs that.
  text = folder.read_text(name) catch e {
    if histories.is_new(name) and e.reason is not :not_utf8 | :denied { @has_gaps = true }
    return
  }

  if not histories.is_up_to_date(name, text) { @await_version(name, text) }
}

fn Pass.await_version(edit self, name: Str, text: Str) {
  @awaited.get_or_insert(layout.show_of(name), []).push(store.wording_of(name, text))
}

// Whether a save in this transcript's show has these words, and has yet to be learned from.
pub fn Pass.is_awaited(self, name: Str, said: fn() -> Wording) -> Bool {
  if @is_requested_first(name) { return false }
  awaited = @awaited.get(layout.show_of(name)) else return false
  wanted = said()
  awaited.any(wording => wording.matches(wanted))
}

// If so, a transcript of that size may only have been renamed, and its new name will need its
// history.
pub fn Pass.may_have_missed_a_file_of(self, histories: Store, size: Int) -> Bool {
  @has_gaps or @listing.any((other, stat) => {
    stat.size == size and is_transcript(other, stat) and not histories.has(other)
  })
}

fn is_transcript(name: Str, stat: io.Stat) -> Bool {
  stat.kind is :file and layout.format_of(name) is not none
}
