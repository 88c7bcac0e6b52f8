# transcript-fixes
Automatic transcripts keep getting the same names and phrases wrong. This program watches a folder of podcast transcripts on Linux, and notices when editors make the same correction in several episodes of a show. It then suggests that correction for the episodes that nobody has signed off yet, in a file beside each transcript. It stops suggesting one that editors mostly leave alone, and it never alters a transcript.

## Trying it
Run these commands in the project's folder. They build the program, show it four episodes, and fix the same mistake in three of them.

    stet build
    mkdir -p tmp/shows/news
    for n in 1 2 3 4; do echo "Episode $n is about cooper netties, as usual." > tmp/shows/news/$n.txt; done
    tmp/main tmp/shows --once
    sed -i 's/cooper netties/Kubernetes/' tmp/shows/news/[123].txt
    tmp/main tmp/shows --once
    cat tmp/shows/news/4.txt.suggestions

The fourth episode now has a suggestion, which starts with its line and column:

    # Suggestions for the version with SHA-256 6719159542f818756140fe1da06efa4392291ddffa6ff67d23ea266dd61365df
    1:20: "cooper netties" -> "Kubernetes" (3 episodes)

When editors have finished with an episode, they sign it off, and its suggestions file goes.

    tmp/main tmp/shows --sign-off tmp/shows/news/[14].txt
    tmp/main tmp/shows --report

The report says how many signed-off episodes are for each correction, and how many are against it, because they left the mistake in more places than they fixed it:

    news: "cooper netties" -> "Kubernetes": votes 3, for 1, against 1, offered

In daily use, leave out `--once`. `tmp/main tmp/shows` then keeps watching, and brings the suggestions up to date after each save. Start it before the editors start work, since it takes the first version that it sees of each transcript for the machine's.

## Running it
    tmp/main FOLDER [--votes N] [--settle DURATION] [--once | --sign-off FILE... | --reopen FILE... | --report]

Each folder in FOLDER is a show. Its transcripts are UTF-8 `.srt`, `.vtt` or `.txt` files, at any depth.

| Option | Default | Meaning |
|-|-|-|
| `--votes N` | 3 | How many episodes have to make a correction before it's suggested |
| `--settle DURATION` | 2s | How long a transcript has to be left alone before it's read |
| `--once` | | Catch up and exit, instead of watching |
| `--sign-off FILE...` | | Mark these transcripts finished, as they are on disk now |
| `--reopen FILE...` | | End every sign-off in their episodes |
| `--report` | | List the corrections that have enough votes |

The last three are commands, which can be run while a watcher is running. Give them the same `--votes` as the watcher. If there's no watcher, they catch up as `--once` does.

The program logs to standard error. It keeps what it has learned in FOLDER/.transcript-fixes, which is two to three times the size of the transcripts. It exits with 1 if it can't go on, if `--once` had to skip a file, or if a FILE isn't a readable transcript with words. It exits with 2 for a wrong command line.

## How it works
The program works in *passes*. In each one, it reads the transcripts that have changed, counts the votes, and brings the suggestions files up to date. `--once` makes one pass, and a watcher makes one whenever a save has settled. A watcher removes a suggestions file as soon as its transcript changes. While the program is stopped, the checksum in that file tells whether it's still current.

For each transcript it keeps a *history*, which holds the *machine's version* and the latest one. A *correction*, or *fix*, is a short replacement between those two. An episode gives one *vote* to each correction that it has, so undoing the correction takes the vote back.

A save that changes too much to be an editor's is a *regeneration*, which becomes the new machine's version. If it replaces an edited version, that version is kept as *overwritten work*. Its votes and its sign-off come back if an editor puts it back.

Copies of a transcript in one show are one episode, whatever their names and formats, and a fix can be undone in a converted file. A *working copy* is a copy that an editor works on, and later moves over the original.

Fixes that differ only in a capital first letter, such as "Podcast" and "podcast" for "pod cast", are two *spellings* of one correction, and their votes count together. The *usual* spelling is the one with more votes, or the small letter on a tie. The report and the suggestions use that one, except that the capital is suggested at a sentence's start if it has a vote.

An episode is *reviewed* while any of its transcripts is signed off, and none of them has a suggestions file then. A correction is *withheld* from a show's suggestions while at least `--votes` reviewed episodes are against it, and they outnumber those for it. It keeps its votes.

NOTES.md has the finer rules, such as how long a sign-off lasts, or what counts as a regeneration.

## Limits
### Telling editors from machines
- A machine's rerun that changes under about 5% of an untimed .txt file is taken for editing, and a heavier edit in one save is taken for a rerun. What's taken for editing keeps a sign-off, and so do words that a machine adds to an edited transcript.
- An editor who only lengthens the very end of an unedited transcript is taken for the machine, even if that's by completing its last word. That casts no vote, and ends a sign-off.

### Reading and comparing words
- Breaking a line after a Unicode hyphen (U+2010), a slash or a minus counts as a correction, as from "and/or" to "and or", or from "-5" to "5".
- A speaker's dash that's set against a digit, as in `-5 people came`, is taken for a minus.
- Quotation marks take the dot off .NET, so adding them counts as a correction to "NET".
- In a .txt file, bare times such as `[0.00 --> 5.00]` are words, so adjusting them counts as a correction. A fix there also loses whatever looks like a time, so "John 3:16" is suggested as "John".
- Moving a sentence loses the votes of the fixes in it.
- Versions are lined up by the five-word phrases that each has just once, so repeated text can leave the match in doubt. A fix beside a cut or an insertion may lose its vote if the passage repeats five words in a row from beside the fix, or four and the fix itself. Rarely, a false fix is learned instead. The same goes for a cut and an insertion that are close together and share such phrases, and for cuts within a long stretch that only repeats itself.
- Where a passage is replaced and either text is under about 20 words, a word that they share can make part of it look like a fix.

### Copies and moves
- Identical placeholder captions, such as "Captions coming soon", join separate episodes into one.
- A file that's first seen with other words, under another name, is another episode, unless its rename was seen.
- A new file with the very text of a transcript that has gone from another show is taken for its move, even if it's only a backup. It takes that transcript's votes and sign-off to its own show.
- If a file is moved over a similar transcript in another show while no watcher is running, that's taken for an edit there, and the first show keeps its votes and sign-off.

### Sharing a folder
- A suggestions file may be readable by people who can't read its transcript, and it quotes phrases from it.
- Commands have to be run as the watcher's user, since FOLDER/.transcript-fixes is private.
- Two watchers can't share a folder, even if one watches only part of it. A second one on the same folder is refused, but one on a part of it isn't noticed, and they keep rewriting each other's suggestions.
- A report reads every history, which takes at least as long as starting. Meanwhile a watcher removes stale suggestions, but writes no new ones.

## Speed
These figures come from one run of `test/large.py 1000` on a four-core machine. Its show has 1,000 hour-long episodes, and each time includes starting the program.

| Job | Time | Memory |
|-|-:|-:|
| Reading every episode for the first time | 7 s | 20 MB |
| Learning from a third that were edited and a third that were regenerated | 18 s | 50 MB |
| Starting again with nothing new | 7 s | 50 MB |
| Signing off every episode in one command | 19 s | 190 MB |
| Making a report after that | 10 s | 50 MB |

## What's proved
`stet prove` checks the claims in the code for every input. The numbers below are those of the rules that must always hold, in NOTES.md.

Apart from the proof that transcripts aren't altered, the proofs share three gaps:
- They start from the words that were read from a file. Which characters belong to a word, where it is, and where a sentence starts are only tested. So it isn't proved that a fix is offered just as it was typed.
- They go by what a save was taken for. Telling an editor's work from a machine's is a guess, which can be wrong either way (see Limits).
- They don't rule out a crash.

Each item says what's proved, and then which parts of the same job are only tested.
- **Transcripts aren't altered (1).** The program only saves or removes files whose names end in `.history`, `.request` or `.suggestions`. Its only other changes to the disk are to make folders, lock and sync.
  - What happens when one of those names is a link is only tested.
- **Corrections are real.** Each is a place where the machine's version has the old words and the latest has the new ones, with an unchanged word or the transcript's edge on each side. Some change is found whenever the words differ, apart from the capital that starts a sentence.
  - It's only tested that a change is as short as it could be, so that undoing one of several takes back just that one, and that cuts and insertions teach nothing and cost no vote (13). How two versions' words are paired up isn't proved, but every call checks that the pairs it uses are in order and in range.
- **Votes (2, 6).** A suggestions file is made from just those corrections that enough of its show's episodes vote for, less any that are withheld. An episode gives one vote, whichever spellings it has. A save is learned from that transcript's own text, or from a text that was set aside for it by a command.
  - Only tests cover setting the right text aside, telling a rename from a new episode or from an edit in another show (14), merging a working copy's history into its original's, and reading a history back as it was saved.
- **Spellings (11, 12).** Every spelling that's offered has a vote in that show. A fix has at most one other spelling, and no place is offered both. When votes are counted, the usual spelling is the one with more, or the small letter on a tie.
  - Only tests cover which fixes are each other's spellings, which letters are capitals, and that the count's choice of usual and capital spellings reaches the suggestions file.
- **Episodes (2).** Transcripts are one episode just when they match, directly or through a chain of others.
  - Whether two match, by their names or by their machine's words, is only tested.
- **Copies (2, 3).** A new transcript that's taken for a copy starts with its original's machine's words, and with no vote. A transcript votes for just its corrections, less those that are marked as belonging to another copy.
  - Only tests cover finding the original, keeping those marks right through later saves, and handing over a removed transcript's votes.
- **Undoing (3).** An edit is always measured against a machine's version, and saving the same text again changes nothing. Saving the machine's words again, in any layout, leaves that transcript no corrections.
- **Regeneration (4).** A version that's taken for one has no votes, and becomes the machine's version. A save that's over the thresholds in NOTES.md is never taken for an edit of the version before it, and that version is kept if it was edited. A working copy's saves are judged one at a time, and not again when it's moved.
  - Only tests cover taking a smaller change for an edit, noticing that a machine has only added words, counting the words that were kept, and the threshold for new cue lengths.
- **Cut-short uploads (15).** If an unedited transcript's text only grows at its end, it still has no edits, unless that save brings overwritten work back.
  - Only tests cover the suggestions for its new words, and an upload whose second try is cut sooner than its first.
- **Overwritten work.** A save carries on from the kept version if it's an ordinary edit of it, with under 10 different changes, and still has one of its corrections. Such a save is never taken for a machine's work, unless it has the words of the machine's current version. Nothing else brings the kept version back, except its exact text.
  - It's only tested that the exact text does bring it back.
- **Suggestions (5).** A file is made from the text that was just read from its transcript, and has that text's checksum. It has one line for each place that has an offered correction's phrase, and for no other. A place is left out if it already has the fix in either spelling, or has a word that was changed or added since the machine's version. Each line has the place's words, the fix and its votes. The fix is in its capital spelling at a sentence's start, if that has votes, and otherwise in its usual one.
  - Only tests cover keeping the list of changed words up to date, and the order of the lines.
- **Sign-offs (8).** A command only signs off the transcripts that it names, in the versions that it read. An edit keeps the sign-off, and overwritten work comes back with the one that was kept for it. A save that's taken for a machine's isn't signed off, unless it has the words of an earlier version that was signed off unedited. A transcript is reviewed just when one in its episode is signed off.
  - Only tests cover which sign-off is kept when a version is overwritten, which ones a reopening ends, and carrying one through moves and removals.
- **Commands (9).** `--sign-off` and `--reopen` print nothing to standard output until they've saved a request safely on the disk.
  - It's only tested that the request has the right files and texts, and that it's carried out later, whatever stops in between.
- **For and against (10).** Only an episode with a signed-off transcript counts, once and on one side. Given how many places were fixed and left, each transcript's side, each episode's side and whether a correction is withheld follow the rules. Signing off or reopening leaves a history's versions as they were.
  - Only tests cover counting the places, keeping the sides up to date, the report's text, and that no later vote depends on a sign-off.
- **Layout (7).** Two versions in one format have the same words if they differ only in the spaces or line breaks between words, cue numbers, timings and free-standing timestamps. Saving one over the other leaves its corrections as they were.
  - Only tests cover recognizing a line's end, a cue number, a timing or a timestamp, taking out markup and `\N`, and wrapping at a hyphen.

## What else is only tested
All that touches the system is only tested. That includes noticing a save, commands taking turns with a watcher, which episodes get a suggestions file, rewriting or removing one that has gone stale, and recovering from a kill, a power cut or a failing disk. Generated runs of edits, retimings, regenerations, renames, working copies, backups, conversions, removals, sign-offs, reopenings and restarts are compared with simple models, and another test puts saves between any two steps of a pass.

Recognizing a regeneration is tested at its thresholds and on made-up episodes, but not on a real recognizer's output.

## Working on it
`stet test` runs the quick tests. A change has to pass `stet prove --thorough`, and then `stet test --thorough --scripts`. To read the code, start with the steps of a pass in src/passes.stet.

| Modules in src/ | What they have |
|-|-|
| tokens, timestamps, markup, pieces, words | A transcript's words, without its layout, times or markup |
| changes, matching | The replacements between two versions |
| wording, episodes | A fingerprint of a version's words, and which transcripts are one episode |
| regeneration, history | What a new version is, and what's remembered of it |
| votes, suggestions | What a show has learned, and where it applies |
| verdicts, scales, report | What signed-off episodes say of each correction, a cache of that, and the report's text |
| layout, private_folder | File names, and the program's own folder |
| store, upgrades, review, departures | The saved histories, those of earlier versions of the program, sign-offs, and transcripts that have gone |
| passes, obeying | The plan for a pass, and the requests that it carries out |
| library, learning, publishing | What lasts between passes, and the steps that change histories and suggestions files |
| renames, shows, problems | Recognizing a renamed transcript, what's known of one show, and logging failures |
| commands, requests, locks | The runs that end by themselves, what they leave for a pass, and how they take turns with a watcher |
| watcher, moves, main | The event loop, the renames that it saw, options and signals |

| Tests | What they run |
|-|-|
| src/NAME.tests, beside NAME.stet | That module |
| src/copying.tests, moving.tests, seasons.tests and signing.tests | Passes over a fake disk, with the helpers in shelf.tests |
| src/end_to_end/ | The whole program on a simulated machine, with the helpers in newsroom.tests |
| test/ | The built program, on real files and at a large size |
