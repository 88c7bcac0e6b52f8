// What a file's name says about it. Names are paths below the library's folder, such as
// morning-show/2027/ep12.srt.
import ./tokens { Format }

pub const state_folder = ".transcript-fixes"
pub const request_folder = ".transcript-fixes/requests"
pub const history_ending = ".history"
pub const request_ending = ".request"
const suggestions_ending = ".suggestions"

// The only files that the program writes or removes.
pub spec fn is_own_file(name: Str) -> Bool {
  name.ends_with(".history") or name.ends_with(".request") or name.ends_with(".suggestions")
}

pub fn is_hidden(name: Str) -> Bool { name.starts_with(".") or name.contains("/.") }

// Returns none for a file that isn't a transcript.
pub fn format_of(name: Str) -> Format? {
  claim if is_own_file(name) { result is none }

  if is_hidden(name) { return none }
  for format in Format.all {
    if name.bytes.last_items(format.extension.size).equals_no_case_ascii(format.extension) {
      return format
    }
  }

  none
}

// A show is a folder at the top. Transcripts that lie beside those folders make up one more show.
pub fn show_of(transcript: Str) -> Str {
  claim if transcript.has('/') {
    transcript.starts_with(result + "/") and not result.has('/')
  } else {
    result.is_empty()
  }

  (top, rest) = transcript.cut('/')
  if rest is none { "" } else { top }
}

// ep12.srt and ep12.txt are the same episode. Others may be too, by their words.
pub fn episode_of(transcript: Str) -> Str {
  claim if transcript.has('.') {
    transcript.starts_with(result + ".") and not transcript.bytes[result.size + 1..].has('.')
  }

  transcript.cut_last('.').0
}

pub fn without_folders(name: Str) -> Str { name.cut_last('/').1 else name }

pub fn suggestions_for(transcript: Str) -> Text {
  claim is_own_file(result) and result == transcript + ".suggestions"

  transcript + suggestions_ending
}

// The transcript that a suggestions file belongs to, or none if the name is some other file's.
pub fn transcript_of(suggestions: Str) -> Str? {
  transcript = try suggestions.strip_suffix(suggestions_ending)
  if format_of(transcript) is none { none } else { transcript }
}

pub fn history_file(number: Int) -> Text {
  claim is_own_file(result)

  "{state_folder}/{number}" + history_ending
}

pub fn request_file(number: Int) -> Text {
  claim is_own_file(result)

  "{request_folder}/{number}" + request_ending
}

pub fn is_request(name: Str) -> Bool {
  name.starts_with(request_folder) and name.ends_with(request_ending)
}
