// Works out which transcripts are one episode. Two are linked by their names or by their machine's
// words, and an episode is all that a chain of links can reach.
import ./layout
import ./wording { Wording }

// The words of each transcript's machine's version, by its name.
pub type Versions = Map<Text, Frozen<Wording>>

// Each transcript's episode, which goes by the name of one of its transcripts.
pub type Episodes = Map<Text, Text>

fn are_linked(versions: Versions, one: Str, other: Str) -> Bool {
  versions.get(one) is some(own)
    and versions.get(other) is some(theirs)
    and (layout.episode_of(one) == layout.episode_of(other)
      or (layout.show_of(one) == layout.show_of(other) and own.matches(theirs)))
}

pub fn group(versions: Versions) -> Episodes {
  claim is_grouping(result, versions)

  lists = candidates(versions)
  var episodes = Map.of(versions.keys(), name => (copy name, copy name))
  while join_linked(edit episodes, lists, versions) {}
  episodes
}

// Short lists of transcripts, which save comparing each one with all of the others.
fn candidates(versions: Versions) -> List<List<Text>> {
  claim every one: Text, other: Text {
    if are_linked(versions, one, other) {
      any names in result { names.has(one) and names.has(other) }
    }
  }

  names = versions.keys()
  by_name = names.group_by(name => copy layout.episode_of(name))
  by_words =
    names.filter(name => versions[name].has_words()).group_by(name => versions[name].digest)

  prove every one in names {
    by_name.get(layout.episode_of(one)) is some(list) and list.has(one)
  }

  prove every one in names {
    if versions[one].has_words() {
      by_words.get(versions[one].digest) is some(list) and list.has(one)
    }
  }

  by_name.values() + by_words.values()
}

// Returns whether any transcript's episode changed.
fn join_linked(edit episodes: Episodes, lists: [List<Text>], versions: Versions) -> Bool {
  proved require joins_only_links(episodes, versions)
  claim joins_only_links(episodes, versions)
  claim result or every names in lists { agree(episodes, names, names, versions) }

  var has_changed = false
  for done, names in lists {
    for at, one in names {
      invariant has_changed or every list in lists[..done] { agree(episodes, list, list, versions) }
      invariant has_changed or agree(episodes, names[..at], names, versions)

      if join(edit episodes, one, names, versions) { has_changed = true }
    }
  }

  has_changed
}

// Gives a transcript and each one that it's linked to the first of their episodes' names.
fn join(edit episodes: Episodes, one: Text, names: [Text], versions: Versions) -> Bool {
  proved require joins_only_links(episodes, versions)
  claim joins_only_links(episodes, versions)
  claim result or (identical(episodes, old episodes) and agree(episodes, [one], names, versions))

  var has_changed = false
  for at, other in names {
    invariant has_changed
      or (identical(episodes, old episodes) and agree(episodes, [one], names[..at], versions))

    if episodes[one] != episodes[other] and are_linked(versions, one, other) {
      first = copy min(episodes[one], episodes[other])
      episodes[one] = first
      episodes[other] = first
      has_changed = true
    }
  }

  has_changed
}

// The rest of this file defines the terms of the claims above.

// Linked transcripts are in one episode, and no others are unless a chain of links joins them.
pub spec fn is_grouping(episodes: Episodes, versions: Versions) -> Bool {
  joins_only_links(episodes, versions) and every one: Text, other: Text {
    if are_linked(versions, one, other) { episodes.get(one) == episodes.get(other) }
  }
}

// Each transcript has an episode, and no set that's closed under links parts it from that one.
spec fn joins_only_links(episodes: Episodes, versions: Versions) -> Bool {
  (every name: Text { episodes.has(name) == versions.has(name) }) and every side: Set<Text> {
    if is_closed(side, versions) {
      every name, episode in episodes { side.has(name) == side.has(episode) }
    }
  }
}

spec fn is_closed(side: Set<Text>, versions: Versions) -> Bool {
  every one: Text, other: Text {
    if are_linked(versions, one, other) { side.has(one) == side.has(other) }
  }
}

spec fn agree(episodes: Episodes, ones: [Text], others: [Text], versions: Versions) -> Bool {
  every one in ones, other in others {
    if are_linked(versions, one, other) { episodes.get(one) == episodes.get(other) }
  }
}
