# transcript-fixes
Watches a folder of podcast transcripts on Linux, notices when editors make the same correction in several episodes of a show, and suggests it for the episodes that nobody has reviewed yet.

## Running it
Build it with `stet build`, which writes tmp/main.

    tmp/main FOLDER [--votes N] [--settle DURATION] [--once]

| Option | Default | Meaning |
|-|-|-|
| `--votes N` | 3 | How many episodes have to make a correction before it's suggested |
| `--settle DURATION` | 2s | How long a transcript has to be left alone before it's read |
| `--once` | | Catch up and exit, instead of watching |

Each folder in FOLDER is a show. Its transcripts are UTF-8 `.srt`, `.vtt` or `.txt` files, at any depth. The first version that the program sees counts as the machine's, so start it before the editors do. To try it:

    mkdir -p tmp/shows/news
    for n in 1 2 3 4; do echo "Episode $n is about cooper netties, as usual." > tmp/shows/news/$n.txt; done
    tmp/main tmp/shows --once
    sed -i 's/cooper netties/Kubernetes/' tmp/shows/news/[123].txt
    tmp/main tmp/shows --once
    cat tmp/shows/news/4.txt.suggestions

That prints the line and column of each suggestion:

    # Suggestions for the version with SHA-256 6719159542f818756140fe1da06efa4392291ddffa6ff67d23ea266dd61365df
    1:20: "cooper netties" -> "Kubernetes" (3 episodes)

While it's watching, a suggestions file goes as soon as its transcript changes, and comes back once the save has settled, unless the episode is now reviewed. While it's stopped, the checksum tells whether the file is still current.

It logs to standard error, and keeps what it has learned in FOLDER/.transcript-fixes, which is about twice the size of the transcripts. It exits with 1 if it can't go on, or if `--once` had to skip a file, and with 2 for a wrong command line. NOTES.md has the finer rules, such as what counts as reviewed or regenerated.

## What's proved
- It never saves or removes a file with a transcript's name. Its only other changes to the disk are to make folders, lock and sync.
- Given each transcript's corrections, a correction's votes are exactly the separate episodes of that show that made it, and it's learned just when it has enough.
- Saving the same text again leaves a transcript's history as it was, and an edit is always measured against the machine's version. Going back to that exact text leaves no corrections.
- A version that's recognized as regenerated has no corrections, and becomes the machine's version.
- Given a transcript's words, each match is at a place that has the misheard phrase.

## What's only tested
Reading words and their positions, extracting corrections, undoing one among several, telling a show and an episode by name, and the text of a suggestions file. So is all that touches the system: events, renames, links, keeping suggestions current, and recovery from a kill, a power cut or a failing disk.

Recognizing a regeneration is a heuristic. It's tested at its thresholds and on made-up episodes, but not on a real recognizer's output.

With 3,000 hour-long episodes in one show, it started in 8 s and used under 200 MB. Bringing 2,000 suggestions files up to date after a save took 5 s.

| In src/ | What it has |
|-|-|
| words, changes | A transcript's words, and the replacements between two versions |
| regeneration, history | What a new version is, and what's remembered of it |
| votes, suggestions | What a show has learned, and where it applies |
| layout, store | File names, and the saved histories |
| library | One pass over the folder |
| watcher, moves, main | The event loop, renames, options and signals |
