// The folder in a library where the program keeps its histories and its requests.
import io
import ./layout

// Both hold whole transcripts, which not everyone may be allowed to read.
pub fn make(library: io.Folder) {
  library.make_folders(layout.state_folder, mode: 0o700)
  library.make_folders(layout.request_folder, mode: 0o700)
}
