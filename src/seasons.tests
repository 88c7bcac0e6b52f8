// These tests draw what editors, machines and commands do in a season, and compare it with a model.
import io
import system { FakeDisk, FakeLog }
import ./library { Library }
import ./shelf { Layout, Shelf, folder, is_reviewed }

with Fs, Disk, FileInfo, FileControl = FakeDisk.new(), Log = FakeLog.new()

type Index = Int where 0 <= it <= 2

// Each of a version's three places has the machine's word, the fix in either spelling, or another
// that an editor typed.
table Choice | text: Str {
  heard      | "there"
  fixed      | "their"
  capital    | "Their"
  rival      | "they're"
}

data Version { run: Int, places: [Choice; 3] = [:heard; 3], is_signed_off: Bool = false }

fn Version.count(self, choices: [Choice]) -> Int { @places.count(it => choices.has(it)) }

data Episode {
  name: Text,
  version: Version,
  overwritten: Version? = none,
  is_wrapped: Bool = false,
  is_unread: Bool = false,  // Neither a pass nor a command has read its last save.
}

fn Episode.text(self) -> Text {
  text = @version.places.map(it => it.text + " run{@version.run}".repeat(3)).join(" ")
  if @is_wrapped { text.replace(" ", "\n") } else { text }
}

type Job = retype(Index, Choice) | rewrap | regenerate | put_back | rename
type Event = work(Index, Job) | sign_off(Index) | reopen(Index) | pass | restart
type Events = List<Event> where it.size <= 24

type Season { shelf: Shelf, episodes: List<Episode>, runs: Int = 3 }

fn Season.new() -> Season {
  episodes = List.filled_by(3, run => Episode { name: "news/{run}.txt", version: Version { run } })
  var season = Season { shelf: Shelf.new(), episodes }
  season.shelf.save("news/next.txt", "there or There")
  for episode in season.episodes { season.shelf.save(episode.name, episode.text()) }
  season.pass()
  season
}

fn Season.pass(edit self) {
  @shelf.pass()
  for edit episode in @episodes {
    episode.is_unread = false
    expect is_reviewed(episode.name) == episode.version.is_signed_off
  }

  // Each is offered with its votes, its usual spelling, and its spelling at a sentence's start.
  (small, capital) = (@voters([:fixed]), @voters([:capital]))
  usual: Choice = if capital > small { :capital } else { :fixed }
  opening: Choice = if capital > 0 { :capital } else { :fixed }
  var offers: List<(Int, Choice, Choice)> = [
    (@offered([:fixed, :capital]), usual, opening),
    (@offered([:rival]), :rival, :rival),
  ]
  offers.retain(offer => offer.0 > 0)
  offers.sort_by(offer => (-offer.0, offer.1.text))

  lines = io.read_text("shows/news/next.txt.suggestions").lines().map(line => copy line)
  expect lines.filter(line => not line.starts_with("#"))
    == offers.map(((votes, _, fix)) => suggestion(`1:1: "there"`, fix, votes))
      + offers.map(((votes, fix, _)) => suggestion(`1:10: "There"`, fix, votes))
}

fn suggestion(place: Str, fix: Choice, votes: Int) -> Text {
  "{place} -> \"{fix.text}\" ({votes.with_noun("episode", "episodes")})"
}

fn Season.voters(self, fix: [Choice]) -> Int {
  @episodes.count(episode => episode.version.count(fix) > 0)
}

// The votes for a correction with these spellings, or 0 if it's withheld.
fn Season.offered(self, fix: [Choice]) -> Int {
  signed = @episodes.map(episode => episode.version).filter(version => version.is_signed_off)
  against = signed.count(it => it.count([:heard]) > it.count(fix))
  in_favor = signed.count(it => it.count(fix) >= max(it.count([:heard]), 1))
  if against > in_favor { 0 } else { @voters(fix) }
}

fn Season.work(edit self, at: Index, job: Job) {
  // Two saves in a row would count as one.
  if @episodes[at].is_unread { @pass() }
  @runs += 1
  edit episode = @episodes[at]
  match job {
    :retype(place, choice) => episode.version.places[place] = choice
    :rewrap => episode.is_wrapped = not episode.is_wrapped
    :regenerate => episode.overwrite(Version { run: @runs })
    :put_back => if episode.overwritten.take() is some(work) { episode.overwrite(work) }
    :rename => {
      name = "news/{100 - @runs}.txt"
      @shelf.rename(replace(edit episode.name, name), name)
    }
  }

  episode.is_unread = true
  @shelf.save(episode.name, episode.text())
}

fn Episode.overwrite(edit self, version: Version) {
  previous = replace(edit @version, version)
  if previous.count([:heard]) < 3 { @overwritten = previous }
}

fn Season.ask(edit self, at: Index, is_sign_off: Bool) {
  edit episode = @episodes[at]
  @shelf.ask(if is_sign_off { :sign_off } else { :reopen }, [episode.name])
  episode.is_unread = false
  episode.version.is_signed_off = is_sign_off
  if not is_sign_off and edit episode.overwritten is some(work) { work.is_signed_off = false }
}

fn try_events(events: [Event]) {
  var season = Season.new()
  for event in events {
    match event {
      :work(at, job) => season.work(at, job)
      :sign_off(at) => season.ask(at, is_sign_off: true)
      :reopen(at) => season.ask(at, is_sign_off: false)
      :pass => season.pass()
      :restart => season.shelf = Shelf.new()
    }
  }

  season.pass()
}

test "sign-offs and verdicts match a model, however late the passes come" (events: Events) {
  try_events(events)
}

test "suggestions follow a spelling that comes, takes the lead and goes, though no count changes" {
  try_events([
    :work(0, :retype(1, :fixed)),
    :work(0, :retype(0, :capital)),
    :sign_off(0),
    :work(0, :retype(1, :capital)),
    :work(0, :retype(0, :fixed)),
    :work(0, :retype(1, :fixed)),
  ])
}

// Any of these files may be given any words, or be moved over another in its format.
table Name | path: Str    | layout: Layout {
  first    | "news/1.txt" | :plain
  second   | "news/2.txt" | :plain
  third    | "news/3.txt" | :timed
  export   | "news/4.srt" | :srt
}

table Speech  | text: Str {
  machine     | "so we asked Jon about shivon today"
  one_fix     | "so we asked John about shivon today"
  two_fixes   | "so we asked John about Siobhan today"
  longer      | "so we all asked John about shivon today"
  rerun       | "here is Jon with the weather"
  fixed_rerun | "here is John with the weather"
}

type Chore = save(Name, Speech) | remove(Name) | move(Name, Name) | sign_off(Name) | reopen(Name)
type Chores = List<Chore> where it.size <= 16

// The votes after each chore, by the histories on the disk.
fn votes_through(chores: [Chore], has_commands: Bool) -> List<Map<Text, Size>> {
  io.remove_tree("shows")
  var desk = Shelf.new(), present = Set<Name>(), counts = List<Map<Text, Size>>()
  for chore in chores {
    match chore {
      :save(name, speech) => {
        desk.save(name.path, name.layout.write(speech.text))
        present.add(name)
      }
      :remove(name) => if present.swap_remove(name) { desk.remove(name.path) }
      :move(from, to) => if from.layout.extension == to.layout.extension
          and present.swap_remove(from) {
        desk.rename(from.path, to.path)
        present.add(to)
      }
      :sign_off(name) => if has_commands and present.has(name) { desk.ask(:sign_off, [name.path]) }
      :reopen(name) => if has_commands and present.has(name) { desk.ask(:reopen, [name.path]) }
    }

    desk.pass()
    var reader = Library.open(folder(), 1)
    judged = reader.judge_all().get("news") else []
    counts.push(Map.of(judged, it => ("{it.correction}", it.votes)))
  }

  counts
}

test "neither signing off nor reopening changes a vote, then or later" (chores: Chores) {
  expect votes_through(chores, has_commands: true) == votes_through(chores, has_commands: false)
}

// An episode goes out on two shows, and each has its own transcript of it.
table Outlet | show: Str | path: Str {
  news       | "news"    | "news/1.txt"
  sport      | "sport"   | "sport/x.txt"
}

// Each is an ordinary edit of the others, or has only grown.
table Edition | text: Str {
  machine     | "so we asked Jon about shivon today"
  one_fix     | "so we asked John about shivon today"
  two_fixes   | "so we asked John about Siobhan today"
  grown       | "so we asked Jon about shivon today and then left"
}

data Turn { outlet: Outlet, edition: Edition, is_signed_off: Bool, is_removed: Bool }
type Turns = List<Turn> where it.size <= 8

// What the news has learned after each turn, and whether its transcript is reviewed.
fn news_through(turns: [Turn], is_sport_edited: Bool) -> List<Text> {
  io.remove_tree("shows")
  var desk = Shelf.new(), states = List<Text>()
  for outlet in Outlet.all { desk.save(outlet.path, Edition.machine.text) }
  desk.pass()
  for turn in turns {
    if turn.outlet is :news or is_sport_edited {
      desk.save(turn.outlet.path, turn.edition.text)
      if turn.is_signed_off { desk.ask(:sign_off, [turn.outlet.path]) }
      desk.pass()
      if turn.is_removed { desk.remove(turn.outlet.path) }
      desk.pass()
    }

    var reader = Library.open(folder(), 1)
    judged = reader.judge_all().get(Outlet.news.show) else []
    states.push("{judged} {is_reviewed(Outlet.news.path)}")
  }

  states
}

test "a show's votes and sign-offs don't depend on what's edited in another" (turns: Turns) {
  expect news_through(turns, is_sport_edited: true) == news_through(turns, is_sport_edited: false)
}
