// The event loop. Events only say which files to leave alone for now and when to look again, and
// what's learned comes from the files themselves. So it doesn't matter how an editor saves: in
// place, by renaming a new file over the old, or by moving the old one aside first.
import file_watch
import io
import system
import tasks
import unix
import ./layout
import ./library { Library }
import ./locks
import ./moves { Moves }

// How often to look without an event, to retry what failed and to notice changes that the kernel
// doesn't report, such as another machine's on a network disk.
const rescan_interval = 1m

// How long a writer may pause before it closes the file. The library also asks the kernel whether a
// file is open, but that only works for this user's own files.
const writer_pause = 1m

// A long pass stops this often to read events, so that stale suggestions don't wait for its end.
const work_slice = 100ms

// Even when work is overdue, the watch gets long enough to hand over the events that have queued
// up.
const min_wait = 10ms

type Watcher {
  library: Library,
  // The lock on the histories, from when a pass is due until it ends.
  learning: io.Lock?,
  settle_time: Duration,
  // The names that have changed lately, and when each will have been quiet for long enough.
  settling: Map<Text, MonotonicTime> = Map(),
  moves: Moves = Moves.new(),
  next_rescan: MonotonicTime = MonotonicTime.distant_past(),
}

// Keeps the library at `top` up to date until the task is canceled. `learning` is the first pass's
// lock.
pub fn run(top: Path, take library: Library, take learning: io.Lock?, settle_time: Duration) {
  // The watch begins before the first pass, so that no save can fall between the two.
  var watch = file_watch.watch_tree_filtered(top, [], is_ignored)
  var watcher = Watcher { library, learning, settle_time }
  Log.line("watching {top.display()}")

  while not tasks.is_canceled() {
    wait = max(watcher.next_work() - Clock.monotonic(), min_wait)
    for change in tasks.limit_waits(wait, () => watch.next_skipping(is_ignored)) else [] {
      if change.kind is :watch_ended { fail io.error(top, :missing) }
      watcher.notice(change)
    }

    if Clock.monotonic() < watcher.next_work() { continue }

    // Events are read between a pass's listing and its work, so that any rename that the listing
    // shows is known for one.
    if watcher.library.is_in_pass() { watcher.work() } else { watcher.begin_pass() }
  }
}

fn is_ignored(path: [u8], is_folder: Bool) -> Bool {
  name = system.decode_file_name(path)
  if name == layout.state_folder or name == layout.request_folder or layout.is_request(name) {
    return false
  }

  if is_folder { return layout.is_hidden(name) }
  layout.format_of(name) is none and layout.transcript_of(name) is none
}

fn Watcher.next_work(self) -> MonotonicTime {
  if @library.is_in_pass() { return MonotonicTime.distant_past() }
  var earliest = @next_rescan
  for _, due in @settling { earliest = min(earliest, due) }
  earliest
}

fn Watcher.notice(edit self, change: unix.Change) {
  name = system.decode_file_name(change.name)
  if layout.is_request(name) {
    // It's whole as soon as it has its name.
    if change.kind is not :removed { @settling[name] = Clock.monotonic() }
    return
  }

  quiet_time = if change.kind is :written { max(@settle_time, writer_pause) } else { @settle_time }
  @settling[name] = Clock.monotonic() + quiet_time
  if change.kind is :moved_away { @moves.begin(change.move_id, name) }
  if change.kind is :moved_here { @moves.end(change.move_id, name) }
  match change.kind {
    :created | :written | :closed_after_write | :removed | :moved_away | :moved_here =>
      @library.expect_new_version(name)
    :events_lost => @library.expect_any_change()
    :metadata_changed | :unreadable | :watch_ended => {}
  }
}

// If a command has its turn, this leaves the pass due, and events are read in the meantime.
fn Watcher.begin_pass(edit self) {
  if @learning is none {
    @learning = locks.histories(@library.folder, wait: 0s) else return
  }

  _turn = locks.requests(@library.folder, wait: 0s) else return
  now = Clock.monotonic()
  @settling.retain((_, due) => due > now)
  @library.begin_pass(unsettled: Set.of(@settling.keys()))
}

// Carries on with the pass for one slice of time.
fn Watcher.work(edit self) {
  deadline = Clock.monotonic() + work_slice
  while @library.is_in_pass() {
    if not tasks.yield_now() or Clock.monotonic() > deadline { return }
    @library.step(@moves)
  }

  @learning = none
  @moves.forget_all_but(Set.of(@settling.keys()))
  @next_rescan = Clock.monotonic() + rescan_interval
}
