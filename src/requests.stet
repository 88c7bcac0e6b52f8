// The sign-offs and reopenings that commands have asked for, and no pass has yet carried out. Each
// command saves one file, so it asks for all of its transcripts or for none.
import bytes { Bytes }
import error
import io
import ./layout
import ./words

pub type Action = sign_off | reopen

// `versions` has the text that the command read from each transcript, which may since have changed.
pub data Request { action: Action, versions: Map<Text, Frozen<Text>> }

pub Request is Bytes { is_saved = true }

// An earlier request has a lower number.
pub data Queued { number: Int, request: Request }

pub fn numbers(folder: io.Folder) -> List<Int> {
  names = folder.list_names(layout.request_folder)
  names.filter_map(name => name.strip_suffix(layout.request_ending)?.to_int()).sorted()
}

pub fn add(folder: io.Folder, request: Request) {
  claim if succeeds { io.Folder.save(durable: true) returned _ }

  last = numbers(folder).last() else 0
  folder.save(layout.request_file(last + 1), bytes.encode(request))
}

pub fn pending(folder: io.Folder) -> Deque<Queued> {
  var queue = Deque<Queued>()
  for number in numbers(folder) {
    queue.push_back(Queued { number, request: load(folder, number) })
  }

  queue
}

fn load(folder: io.Folder, number: Int) -> Request {
  file = layout.request_file(number)
  if bytes.try_decode<Request>(folder.read(file)) is some(request)
      and request.versions.all((name, text) => is_transcript(name, text.value)) {
    return request
  }

  fail error.other("{folder.name_of(file)} is damaged. Remove it, and give that command again")
}

// A pass would wait forever for any other version to become a transcript's latest.
fn is_transcript(name: Str, text: Str) -> Bool {
  layout.format_of(name) is some(format) and not words.spoken_in(text, format).is_empty()
}
