# Notes

## Open questions
- **When is an episode reviewed?** The spec names no sign-off. Here it's reviewed while the words of any of its transcripts differ from the machine's. So its suggestions go at the editor's first saved fix, and an episode that needed no fix stays unreviewed.
- **Do earlier votes outlive a regeneration?** Here they don't: the fixes are no longer in the text, and the episode is unreviewed again.
- **Do votes outlive the transcript?** Here they do, since moving a finished episode to an archive undoes nothing.

## Rules that must always hold
1. My transcripts are never altered.
2. One episode gives a correction at most one vote, however often I save it.
3. When I undo a correction, its vote is taken back.
4. A regenerated transcript teaches nothing.
5. Every suggestion points to text in the current version.
6. I'm only offered corrections that were made in enough separate episodes of the same show.
7. Rewrapping lines or adjusting timestamps isn't a correction.
