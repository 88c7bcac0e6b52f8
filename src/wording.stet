// Tells whether two versions have the same words, without keeping either in memory.
//
// A digest alone can't, since "Apple" at the start of a sentence is the same word as both "apple"
// and "Apple" elsewhere, and those two differ.
import sha256
import ./changes
import ./words { Word }

pub type Digest = [u8; 32]

pub type Wording {
  pub readonly digest: Digest,  // Of the words, each with a capital first letter.
  initials: List<Initial>,
}

pub Wording is Equal

// How a word's first letter was written. A digit counts as a capital.
type Initial = small | capital | sentence_capital

pub fn Wording.of(words: [Word]) -> Wording {
  var letters = List<u8>(), initials = List<Initial>()
  initials.reserve(words.size)
  for word in words {
    start = letters.size
    add_capitalized(edit letters, word.text)
    is_small = letters[start..] != word.text.bytes
    initials.push(
      if is_small { :small } else if word.starts_sentence { :sentence_capital } else { :capital }
    )
    letters.push(' ')
  }

  Wording { digest: sha256.sha256(letters), initials }
}

fn add_capitalized(edit letters: List<u8>, word: Str) {
  // This is the same for ASCII, and much quicker.
  if word.is_ascii() and word.get(0) is some(first) {
    letters.push(first.upper_ascii())
    letters.extend(word[1..])
  } else {
    letters.extend(changes.capitalized(word))
  }
}

pub fn Wording.has_words(self) -> Bool { not @initials.is_empty() }

// Whether both have words, and the same ones, apart from the capital that starts a sentence.
pub fn Wording.matches(self, other: Wording) -> Bool {
  @digest == other.digest
    and @has_words()
    and @initials.size == other.initials.size
    and every at in 0..@initials.size { may_be_alike(@initials[at], other.initials[at]) }
}

fn may_be_alike(one: Initial, other: Initial) -> Bool {
  one == other or one is :sentence_capital or other is :sentence_capital
}
