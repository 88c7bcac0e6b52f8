# Notes

## Rules that must always hold
1. My transcripts are never altered.
2. One episode gives a correction at most one vote, however often I save it, and however many copies I keep.
3. When I undo a correction, its vote is taken back, and its opposite isn't taught.
4. A regenerated transcript teaches nothing.
5. Every suggestion points to text in the current version.
6. I'm only offered corrections that were made in enough separate episodes of the same show.
7. Rewrapping lines or adjusting timestamps isn't a correction.
8. A sign-off covers only the version that I signed and later edits of it, never a machine's later text, even if that arrives before the watcher next looks.
9. Once a command has printed its line, no kill or restart loses that sign-off or reopening.
10. Only signed-off episodes count for or against a correction, each at most once, and neither signing off nor reopening changes a vote.
11. I'm only offered a spelling that an editor typed in that show, and that still has a vote.
12. No place is offered both spellings of one correction.
13. Cutting or inserting a passage teaches nothing, and fixes away from it keep their votes.
14. An ordinary edit never changes another show's votes or sign-offs.
15. Wherever a machine's upload was cut, completing it casts no vote and loses no suggestion.

## Other rules
### Words and corrections
- Words are separated by spaces, dashes and brackets, so a language that's written without spaces isn't served. Punctuation around a word, subtitle markup, cue numbers and WebVTT notes are ignored. A word that ends in a hyphen joins the next, with any punctuation between them.
- Every currency sign, and °, belongs to its word, or is a word if it stands alone. So does a minus sign (- or −) that starts a number, as in -5, -£5 or -.5, also inside quotes. It's only a dash if a space or a line break follows it, if it's part of "--", or if it's a hyphen after a word's closing bracket, as in (555)-1234. A timestamp with a minus is still a timestamp.
- In subtitles, a character reference such as `&amp;` is read as its character. A style or a karaoke time may be inside a word, and any other tag separates words, as `\N` does.
- A line ends in LF, CR LF or CR alone. A `\N` doesn't start a new line in a suggestion's position.
- A subtitle tag may be wrapped. One that has a space in it has to start with a name and be at most 200 bytes, or it's read as speech. A cue's times may be negative.
- In a .txt file, anything like 1:02, 00:01:02.500, 00;01;02;12, 62.5s, 1m02s, 1h01m02s or [62.5] is a timestamp, even if it was spoken, or is joined to a word by a hyphen, as in pre-9:00. So 10:30-slot is a time and "slot", even on one line. The one exception is a time before "-ish", which is a word however it's wrapped. A bare 62.5 or 62s is a word.
- A correction replaces one to four words with one to four. Insertions, deletions and longer rewrites teach nothing.
- Short of a regeneration, that goes for a cut or an insertion of any length, and a fix that's five or more unchanged words from it keeps its vote. README.md has the limits.
- A passage that's inserted where another was cut is one change, even if the two share a few words. That takes about 20 changed words with no four kept in a row, and a fix within three words of it is part of it. So is one that's a single word from a cut or an insertion of that size, if the passage has that word too.
- A fix is the whole run of changed words, as it was typed. So deleting the "um" before a fixed "Jon" turns its vote into one for "um Jon" -> "John". Naming "Speaker 1" in a .txt file is a fix.
- No suggestion covers a word that editors changed or added in that transcript, or in its original before it was copied. A phrase that a deletion has only closed up is still suggested.
- A change of capitals is a correction, except for the capital that starts a sentence. The misheard phrase matches whatever its capitals.
- A vote stays until the correction is undone, or joined to a change beside it, in every place, and in every transcript of the episode that it counts in.
- Rival corrections for one place are all listed, with the most votes first, and then by their usual spellings.

### Spellings
- Within a show, two fixes for one misheard phrase are spellings of one correction if they differ only in whether their first character is a capital. Fixes that only change capitals, such as "apple" to "Apple", are never joined.
- Two first letters are joined only if each is the other's one other case in Unicode. So the Turkish İ and ı aren't joined with i and I, and ß is joined with nothing.
- Their votes count together. An episode that has both gives each spelling a vote, and the correction just one.
- The usual spelling is the one with more votes, or the small letter on a tie. The report has one line for the correction, in that spelling.
- A place gets one suggestion for it: the capital spelling at a sentence's start, and otherwise the usual one. While only one spelling has votes, it's suggested as typed.
- A sentence starts at a transcript's first word, and after a full stop, an ellipsis, "!", "?" or ":". That may follow a word, a bracket, a time or a space, in any format. A mark inside a word or a time ends nothing, and nor does a dot that's set against the front of a word.
- A place that already has either spelling gets no suggestion. For and against, a place that was fixed in either counts as made, and so does one that a copy came with.
- "Either spelling" includes one that has no votes. If editors have only typed "the Times" for "times", a place that says "The Times" gets no suggestion and isn't counted as left.
- Undoing a correction in either spelling takes back the vote of a removed transcript with the same machine's words. Otherwise, the rules for recognizing overwritten work, copies and moves compare fixes as they were typed.

### Signing off
- An episode is reviewed while any of its transcripts is signed off, edited or not, even one that has gone. Until then, they all have suggestions files.
- A sign-off survives restarts, later edits, rewrapping and renames. A regeneration of that transcript ends it, as does the machine adding words. A copy doesn't start with one.
- When overwritten work comes back, so does its sign-off, unless the episode was reopened meanwhile, through that transcript or one with the overwritten machine's words.
- A sign-off with no edits comes back too, if a later machine's version has just its words. No vote depends on that.
- A removed transcript's sign-off passes to the copies that have just its words, then or later, and stays with its last version until there is one.
- A transcript that's moved over another brings its sign-off. The other's lasts just as it would through a save of that file's first version, or, if the file came with edits, only if they're edits of the same machine's words.
- Reopening ends every sign-off in the episode.
- A version that's named in a command is learned from at once, as a save of its own. So is an unsettled save that's a new copy, or the original of a named one.
- A FILE may be reached through linked folders, but can't be a link itself. A command that refuses a FILE doesn't catch up.
- A FILE that's open for writing may be half a save, so the command names it and exits with 1, as it does if the FILE changes while the command waits for another to finish.
- A command's catching up logs nothing but the files that it skips, and those don't change its exit code.
- Beside a watcher, a report waits for the pass in hand, and for every sign-off and reopening that's been printed.

### For and against
- In a signed-off transcript's latest version, a correction has places where it's been made, including those that a copy came with, and places left, where it would be suggested if it were offered.
- The transcript is against it if more places are left than made. Otherwise it's for it, if any is made.
- An episode is for it if any of its signed-off transcripts is, and otherwise against it if any is.
- A correction is withheld from its show's suggestions while at least `--votes` episodes are against it, and they outnumber those for it. It keeps its votes.

### Regeneration
- A save is a regeneration if it keeps under half of the words of the longer version.
- It's also one if it makes at least 10 different changes, and one for every 20 words. One for every 100 is enough if most cues have new lengths too. The same change in many places counts once.
- A rerun that stays under those thresholds is taken for an edit. A regeneration ends a transcript's votes and its sign-off.
- Putting back the exact edited text that a regeneration replaced brings back its votes, unless it has the same words as the latest version or the machine's new one.
- Words that are only added at the end of an unedited transcript count as the machine's. If its text only grows at its end, so do any completed words, wherever the cut fell. That's also so if a second try at the upload was cut sooner than the first. Growth that changes no word keeps a sign-off.
- A save that would count as a regeneration, or as the machine adding words, is instead an edit of the last edited version that was replaced, if it would be an ordinary edit of that version, with under 10 different changes, and still has one of its corrections. A save with the words of the machine's current version never is, by rules 3 and 4.
- A version with no words is passed over, and the history stays as it was.
- Saves that come within the settle time, or while the program is stopped, count as one, unless a command names the transcript in between.

### Episodes and copies
- Transcripts are one episode, with one vote and one review, if they have the same path without its extension, as ep1.srt and ep1.txt do. They're also one while their machine's versions have the same words, in any format or layout, within one show. So is any chain of those. A file without words is only joined by its name.
- A spoken 10:30 is a word in a subtitle and a timestamp in a .txt file. So converting between those two gives other words, and another episode if the name changes too.
- A new transcript with just the words of another's latest version in its show is its copy, even if that one has gone, or was saved at the same time. It starts with that one's machine's version. It waits, with no suggestions file, while that save settles. A file is new until it has words, and so is one that takes the name of a transcript that an earlier pass found gone. If several have those words, its original is one with the same text, or else the one that came with the fewest edits, or else the oldest.
- Edits that a copy came with have votes only while the original has them. One becomes the copy's own if it's undone there and made again, or is made in another place too.
- A backup that's written over isn't a new copy, so the fixes that it gains are its own. Removing it first, with a pass in between, avoids that.
- Those that the original had when it went count until they're undone in all of its copies, even a backup in another format. If a file has the original's very text, the last one that was saved is taken for its new name, and the earlier ones in that format stay backups.
- A transcript that has gone gives up each edit that one with its machine's words has too, or has undone, so that every vote can be taken back. That waits while a file that may be its copy has yet to be read. If it returns, it's as a copy.

### Files
- Transcripts at the top of the folder make up one more show. Hidden names and symbolic links are passed over.
- Votes outlive a transcript's removal. They stay under its old name, so they don't follow a show that's renamed later.
- A new file under an old name, such as today.txt, counts as a regeneration, unless it's a copy. The earlier episode loses the votes and the sign-off that no copy took over if it was removed, or if it was renamed and no pass came in between, as when episodes are renumbered.
- A renamed transcript keeps its history, and its votes go to the show that it's now in. It's recognized if the watcher saw the rename, or if its text is just that of a transcript that has gone, and only if its old name isn't in use again by the next pass. If several have gone with that text, one with the same file name is chosen, or else an edited one, or else one in the same show.
- An ordinary edit of a transcript's own last version is no move from another show, unless the watcher saw the rename. Nor is the machine adding words, or overwritten work coming back. That holds even if the transcript had gone for a while.
- A transcript that's moved over another gives up its own votes. Its first version counts as a save of the other, and its edits stay edits, however many there are. One that came with edits brings its machine's version along.
- A move may be a copy and a later removal. So a transcript that has gone is merged with one in its show and format that has just its edited text, or has made all of its corrections to the same machine's version. That waits while a new file of the same size can't be read, and one that's signed off is only merged with one that has its text.
- An unreviewed transcript has a suggestions file even when there's nothing to suggest. Any file named TRANSCRIPT.suggestions belongs to the program, which rewrites or removes it.
- A transcript that can't be read, or is still open for writing, is logged, keeps its votes and has no suggestions file. For another user's file, a writer that pauses for over a minute is taken to have finished.
- The watcher also looks every minute, to retry what failed and to find changes that had no event.
- The program stops if a history or a command's request can't be read or saved, if the folder is moved away, or if another watcher is using it. A run that starts while a command or `--once` is catching up waits for that to finish.
