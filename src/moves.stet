// The renames that the kernel has reported lately. They let a transcript keep its history when it's
// both edited and renamed between two passes, so that its contents don't give it away.

data Move { from: Text, to: Text }

pub type Moves {
  // The old names of the renames whose second half hasn't been seen, by the kernel's number for it.
  begun: Map<Int, Text> = Map(),
  done: List<Move> = [],
  // The former names, from before those renames, of the files that are still to be read.
  earlier: Map<Text, List<Text>> = Map(),
}

pub fn Moves.new() -> Moves { Moves {} }

pub fn Moves.begin(edit self, id: Int, from: Str) { @begun[id] = from }

pub fn Moves.end(edit self, id: Int, to: Str) {
  if @begun.swap_remove(id) is some(from) { @done.push(Move { from, to }) }
}

// The names that a file had before, by its own renames or its folders', with the latest first.
pub fn Moves.former_names(self, name: Str) -> List<Text> {
  var names = List<Text>()
  for move in reverse @done {
    rest =
      (if names.last() is some(last) { last[..] } else { name }).strip_prefix(move.to) else continue
    if rest.is_empty() or rest.starts_with("/") { names.push(move.from + rest) }
  }

  oldest = if names.last() is some(last) { last[..] } else { name }
  if @earlier.get(oldest) is some(earlier) { names + earlier } else { names }
}

// Once a file has been read, its old names may be given to others.
pub fn Moves.forget_all_but(edit self, unread: Set<Text>) {
  @earlier = Map.of(unread.keys(), name => (copy name, @former_names(name)))
  @done.clear()
  @begun.retain((_, from) => unread.has(from))
}

test "a name is traced back through renames of the file and of its folder" {
  var moves = Moves.new()
  for id, (from, to) in [("a/1.srt", "a/2.srt"), ("a", "b"), ("c", "b/2")] {
    moves.begin(id, from)
    moves.end(id, to)
  }

  moves.end(9, "b/2.srt")  // This one came from outside the library.
  expect moves.former_names("b/2.srt") == ["a/2.srt", "a/1.srt"]
  expect moves.former_names("bb/2.srt").is_empty()
}

test "only the files that are still to be read keep their former names" {
  var moves = Moves.new()
  for id, (from, to) in [("a/1.srt", "a/2.srt"), ("a", "b")] {
    moves.begin(id, from)
    moves.end(id, to)
  }

  moves.begin(2, "b/2.srt")
  moves.forget_all_but(Set.of(["b/2.srt"]))
  moves.end(2, "c.srt")
  expect moves.former_names("c.srt") == ["b/2.srt", "a/2.srt", "a/1.srt"]
  expect moves.former_names("b/3.srt").is_empty()
}
