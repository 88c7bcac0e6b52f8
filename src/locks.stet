// How a watcher and the commands beside it take turns. The system releases a lock however its
// process ends, so none is ever left stale. Each of these is none if it stays busy for all of
// `wait`.
import io
import ./layout

// Only the holder may change histories and suggestions. It's only ever tried by someone who has the
// requests' lock, and only a watcher keeps it for longer than that one. So if it's busy, there's a
// watcher.
pub fn library(folder: io.Folder) -> io.Lock? { lock(folder, 0s) }

// A command has this from checking its transcripts until its request is saved, and a pass has it
// while it lists the transcripts and the requests. So no pass learns from a version that's later
// than a request which it doesn't know of.
pub fn requests(folder: io.Folder, wait: Duration) -> io.Lock? {
  lock(folder.subfolder(layout.request_folder), wait)
}

// A pass has this from start to end, and so does a report, which sees only the work of whole
// passes.
pub fn histories(folder: io.Folder, wait: Duration) -> io.Lock? {
  lock(folder.subfolder(layout.state_folder), wait)
}

fn lock(folder: io.Folder, wait: Duration) -> io.Lock? {
  folder.lock(wait) catch io.Error { reason: :busy, .. } { none }
}
