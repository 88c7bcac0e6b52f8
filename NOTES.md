# Notes

## Rules that must always hold
1. My transcripts are never altered.
2. One episode gives a correction at most one vote, however often I save it, and however many copies I keep.
3. When I undo a correction, its vote is taken back, and its opposite isn't taught.
4. A regenerated transcript teaches nothing.
5. Every suggestion points to text in the current version.
6. I'm only offered corrections that were made in enough separate episodes of the same show.
7. Rewrapping lines or adjusting timestamps isn't a correction.
8. A sign-off covers only the version that I signed and later edits of it, never a machine's later text, even if that arrives before the watcher next looks.
9. Once a command has printed its line, no kill or restart loses that sign-off or reopening.
10. Only signed-off episodes count for or against a correction, each at most once, and neither signing off nor reopening changes a vote.
11. I'm only offered a spelling that an editor typed in that show, and that still has a vote.
12. No place is offered both spellings of one correction.
13. Cutting or inserting a passage teaches nothing, and fixes away from it keep their votes.
14. An ordinary edit never changes another show's votes or sign-offs.
15. Wherever a machine's upload was cut, completing it casts no vote and loses no suggestion.

## Other rules
README.md explains the terms, and has the main rules and the limits.

### Words
- Words are separated by spaces, dashes and brackets, so a language that's written without spaces isn't served. Punctuation around a word, subtitle markup, cue numbers and WebVTT notes are ignored. A word that ends in a hyphen joins the next, with any punctuation between them.
- Every currency sign, and °, belongs to its word, or is a word if it stands alone. So does a minus sign (- or −) that starts a number, as in -5, -£5 or -.5, also inside quotes. It's only a dash if a space or a line break follows it, if it's part of "--", or if it's a hyphen after a word's closing bracket, as in (555)-1234.
- In subtitles, a character reference such as `&amp;` is read as its character. A style or a karaoke time may be inside a word, and any other tag separates words, as `\N` does. A tag may be wrapped, but one that has a space in it has to start with a name and be at most 200 bytes, or it's read as speech.
- A line ends in LF, CR LF or CR alone. A `\N` doesn't start a new line in a suggestion's position.
- In a .txt file, anything like 1:02, 00:01:02.500, 00;01;02;12, 62.5s, 1m02s, 1h01m02s or [62.5] is a timestamp, even if it was spoken, or is joined to a word by a hyphen, as in pre-9:00 or 10:30-slot. The one exception is a time before "-ish", which is a word however it's wrapped. A bare 62.5 or 62s is a word. A timestamp, like a cue's time, may be negative.
- A sentence starts at a transcript's first word, and after a full stop, an ellipsis, "!", "?" or ":". That may follow a word, a bracket, a time or a space, in any format. A mark inside a word or a time ends nothing, and nor does a dot that's set against the front of a word.

### Corrections
- A correction is a whole run of changed words, as it was typed, that replaces one to four words with one to four. Insertions, deletions and longer rewrites teach nothing. So deleting the "um" before a fixed "Jon" turns its vote into one for "um Jon" -> "John", and naming "Speaker 1" in a .txt file is a fix.
- A change of capitals is a correction, except for the capital that starts a sentence. The misheard phrase matches whatever its capitals.
- A vote stays until the correction is undone, or joined to a change beside it, in every place, and in every transcript of the episode that it counts in. Short of a regeneration, a fix that's five or more unchanged words from a cut or an insertion of any length isn't joined to it.
- A passage that's inserted where another was cut is one change, even if the two share a few words. That takes about 20 changed words with no four kept in a row, and a fix within three words of it is part of it. So is one that's a single word from a cut or an insertion of that size, if the passage has that word too.
- Two fixes aren't spellings of one correction if they only change capitals, as "apple" to "Apple" does, or unless each first letter is the other's one other case in Unicode. So the Turkish İ and ı aren't joined with i and I, and ß is joined with nothing.
- An episode that has both spellings gives each of them a vote, and the correction just one.
- Undoing a correction in either spelling takes back the vote of a removed transcript with the same machine's words. Overwritten work, copies and moves are recognized by fixes as they were typed.

### Suggestions
- No suggestion covers a word that editors changed or added in that transcript, or in its original before it was copied. A phrase that a deletion has only closed up is still suggested.
- A place that already has either spelling gets no suggestion, even if that spelling has no votes. So if editors have only typed "the Times" for "times", "The Times" gets none.
- Rival corrections for one place are all listed, with the most votes first, and then by their usual spellings.
- An unreviewed transcript has a suggestions file even when there's nothing to suggest. Any file named TRANSCRIPT.suggestions belongs to the program, which rewrites or removes it.

### Regeneration and overwritten work
- A save is a regeneration if it keeps under half of the words of the longer version. It's also one if it makes at least 10 different changes, and one for every 20 words. One for every 100 is enough if most cues have new lengths too. The same change in many places counts once. A regeneration ends that transcript's votes.
- Words that are only added at the end of an unedited transcript count as the machine's. If its text only grows at its end, so do any completed words, wherever the cut fell, even if a second try at the upload was cut sooner than the first.
- Overwritten work is the last edited version that was replaced. Its exact text brings it back, unless that has the same words as the latest version. So does a save that would otherwise count as the machine's, if it's an ordinary edit of that work, with under 10 different changes, and still has one of its corrections. A save with the words of the machine's current version never does, by rules 3 and 4.
- A version with no words is passed over, and the history stays as it was.
- Saves that come within the settle time, or while the program is stopped, count as one. But a version that's named in a command is learned from at once, as a save of its own, and so is an unsettled save that's a new copy, or the original of a named one.

### Signing off
- A sign-off survives restarts, later edits, rewrapping, renames and removal, and needs no edits. A regeneration of that transcript ends it, as does the machine adding words, but not growth that changes no word. A copy doesn't start with one.
- Overwritten work comes back without its sign-off if the episode was reopened meanwhile, through that transcript or one with the overwritten machine's words. A sign-off with no edits comes back in the same way, if a later machine's version has just its words.
- A removed transcript's sign-off passes to the copies that have just its words, then or later, and stays with its last version until there is one.
- A transcript that's moved over another brings its sign-off. The other's lasts just as it would through a save of that file's first version, or, if the file came with edits, only if they're edits of the same machine's words.
- In a signed-off transcript's latest version, a correction is *made* wherever it was fixed in either spelling, even before the transcript was copied. It's *left* wherever it would be suggested if it were offered. The transcript is against it if more places are left than made, and otherwise for it if any is made.
- An episode is for a correction if any of its signed-off transcripts is, and otherwise against it if any is.

### Episodes and copies
- Transcripts are one episode, with one vote and one review, if they have the same path without its extension, as ep1.srt and ep1.txt do. They're also one while their machine's versions have the same words, in any format or layout, within one show. So is any chain of those. A file without words is only joined by its name.
- A spoken 10:30 is a word in a subtitle and a timestamp in a .txt file. So converting between those two gives other words, and another episode if the name changes too.
- A new transcript with just the words of another's latest version in its show is its copy, even if that one has gone, or was saved at the same time. It starts with that one's machine's version, and waits, with no suggestions file, while that save settles. If several have those words, its original is one with the same text, or else the one that came with the fewest edits, or else the oldest.
- A file is new until it has words, and so is one that takes the name of a transcript that an earlier pass found gone. A backup that's simply written over isn't new, so the fixes that it gains are its own.
- Edits that a copy came with have votes only while the original has them. One becomes the copy's own if it's undone there and made again, or is made in another place too.

### Renames and removals
- A renamed transcript keeps its history, and its votes go to the show that it's now in. It's recognized if the watcher saw the rename, or if its text is just that of a transcript that has gone, and only if its old name isn't in use again by the next pass. If several have gone with that text, one with the same file name is chosen, or else an edited one, or else one in the same show.
- Unless the watcher saw a rename, a save is no move from another show if it's an ordinary edit of that transcript's own last version, the machine adding words, or overwritten work coming back. That holds even if the transcript had gone for a while.
- A transcript that's moved over another gives up its own votes. Its first version counts as a save of the other, and its edits stay edits, however many there are. One that came with edits brings its machine's version along.
- Votes outlive a transcript's removal. They stay under its old name, so they don't follow a show that's renamed later.
- A transcript that has gone gives up each edit that one with its machine's words has too, or has undone, so that every vote can be taken back. Those that its copies came with count until they're undone in all of them, even a backup in another format. But if a file has its very text, the last such file that was saved is taken for its new name, and the earlier ones in that format stay backups. All of that waits while a file that may be its copy has yet to be read. If it returns, it's as a copy.
- A move may be a copy and a later removal. So a transcript that has gone is then merged with one in its show and format that has just its edited text, or has made all of its corrections to the same machine's version. That waits while a new file of the same size can't be read, and one that's signed off is only merged with one that has its text.
- A new file under an old name, such as today.txt, counts as a regeneration, unless it's a copy. The earlier episode loses the votes and the sign-off that no copy took over if it was removed, or if it was renamed and no pass came in between, as when episodes are renumbered.

### Files and commands
- Transcripts at the top of the folder make up one more show. Hidden names and symbolic links are passed over. A command's FILE may be reached through linked folders, but can't be a link itself.
- A transcript that can't be read, or is still open for writing, is logged, keeps its votes and has no suggestions file. For another user's file, a writer that pauses for over a minute is taken to have finished.
- A command refuses a FILE that's open for writing, or that changes while it waits for another command to finish. When it refuses one, it names it, exits with 1 and doesn't catch up.
- A command's catching up logs nothing but the files that it skips, and those don't change its exit code.
- Beside a watcher, a report waits for the pass in hand, and for every sign-off and reopening that's been printed. A run that starts while a command or `--once` is catching up waits for that to finish.
- The watcher also looks every minute, to retry what failed and to find changes that had no event.
- The program stops if a history or a command's request can't be read or saved, or if the folder is moved away.
