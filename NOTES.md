# Notes

## Open questions
- **Should a partial revert be spared when the change that it went back to was removed earlier?** Take Ann a, Vic b, Wes c, Bo a, Wes c, Cy b and Bo a. Bo's last save finishes Cy's revert, but removes only Cy's change, since Vic's went in Bo's first. The ticket only compares the changes that one reversal removes, so we say that Bo reversed Cy, and read rule 10 that narrowly.
- **Should a late save make an older lookup's parent wanted?** Say that 5 is pushed, its parent 4 is supplied, the page is digested, and only then 2 is pushed. The ticket only counts a save that was taken since the last digest, so the lost 3 is missing from neither digest, and we read rule 9 that narrowly.

## Rules that must always hold
1. Every pushed revision appears in exactly one digest, even if its content is hidden or a recent part of the feed is replayed, and whatever is supplied and whenever.
2. An edit counts as undone only when an earlier fingerprint returns. Hidden content has no fingerprint, so a hidden save is never a return, and nothing returns to it.
3. What the page says at the time of its digest is never reported as undone.
4. Saves are never merged across a missing revision, and nobody is credited with another editor's save.
5. A page's digest doesn't depend on the order in which its lines arrived. A supplied line only counts as one of them if it was taken.
6. A page is digested when it has gone quiet, and not before, unless the caller flushes. Supplying never delays or hastens it, and nor does any fetch in the loop that README.md shows.
7. Nobody is said to be in a dispute unless they reversed someone who also reversed them.
8. A revision that was only supplied is in no run of any digest.
9. A gap between pushed saves that lookups only partly fill shows as missing.
10. Finishing someone's partial revert doesn't count as reversing them.

## Other rules
- A revision is known by its page and its number. Titles, names and fingerprints are compared byte for byte, and a page that's renamed is a new page.
- A line with an empty fingerprint is a save whose content is hidden. One with an empty editor is refused, so that revision is in no digest, and shows as a gap.
- Where two lines for one revision differ, the first stands, except that a pushed one replaces a supplied one. That's so even if the later line only hides the fingerprint, or gives one that was hidden. Neither a replay nor a bad line keeps a page active.
- Times are taken as the caller gives them. If they all come straight from Go's `time.Now`, setting the system's clock makes no difference. A page's quiet time counts from the latest time given with any of its waiting saves.
- A time that's far in the future is believed. A new save with one holds its page until a flush, and makes the digested saves of every page with none waiting expire.
- A page that never goes quiet gets no digest until the caller flushes.
- An episode ends when it's digested. A save that arrives after the quiet time, but before the poll, still joins it.
- Only a new save makes old ones expire, so a replay that comes straight after an outage is recognized. But the outage counts against `memory`. If it was longer, and a new save comes before the replay has ended, the rest of the replay is digested again.
- A page's newest save is forgotten like any other.
- A digester lives in memory, so after a restart the new one digests whatever it's given, including revisions that the old one did.
- Saves are in the order of their numbers, except that a save's ancestors are moved ahead of it. A loop of links starts at its lowest revision, unless a still lower one descends from the loop.
- Where links can't decide, the numbers are trusted. If 4 follows 1, and 3 follows a missing 2, that's a fork, in the order 1, 3, 4.
- A fork's branches are read as one history. So a save that lost a race is said to have survived, and if it was a return, what it passed over is called undone, though the other branch kept it.
- Saves of any size are merged. A run is split where only part of it was undone, and never spans two digests.
- What the page says is the content of its last remembered save, in the repaired order. If that save is hidden, it counts as new content, and what was undone before it stays undone.
- A return counts across a gap, and to a save in an earlier digest. A return to content that was never seen can't be recognized.
- An edit that's removed and then put back has survived, and its removal is undone. Both returns are listed as reversals.
- A save with the same fingerprint as the one before it reverses nobody, and its editor isn't reversed by a later return. That's so even with a gap between the two.
- A hidden save always counts as a change, even straight after another hidden one of the same size. So a return that passes over both reverses both editors.
- Putting hidden content back is no reversal, since hidden saves never match. If Vic keeps restoring a libel that's hidden each time, and Bo keeps reverting it, a digest lists Bo's reversals, none by Vic, and no dispute.
- An editor who undoes their own save makes a reversal, which counts toward no dispute.
- A digest is final. If an edit is undone after its digest, the later digest lists the reversal, and not the edit again. A save that arrives after its neighbors' digest goes in the page's next one.
- A reversal is only listed in the digest of the save that made it. If the save that it removed, or went back to, arrives after that digest, the reversal is in none, and a dispute that it completes waits for the next reversal.
- A digest may point to a revision from another digest, as the one that undid a run or that a reversal went back to. Only its runs list the revisions that belong to it.
- A dispute is between two editors. Editors who take turns on one side aren't added together.
- A dispute counts all of a page's remembered reversals, and is reported by each digest that adds to it. A digest lists its disputes in the order of their first reversals in it.
- Pages come out longest quiet first, and by title in a tie.
- The command takes a byte order mark as part of the first title.
- A background save on another branch splits a run. If Ann saves 1, and then 3 on top of it, and 2 is supplied, her runs are [1] and [3]. A save from an earlier digest in that place leaves [1 3].
- A background save's parent isn't wanted unless a lower pushed save is remembered, whichever of the two saves came first. So with nothing missing, a return to still older content is only seen if the caller supplies that too.
- A background save's reversal counts toward a dispute, but isn't listed, so it takes a pushed save's reversal to have the dispute reported.
- Supplying makes nothing expire. Pushing a revision that's only known as background does, like any new save.
- In a history file, the first good line for a page's revision stands, and later ones aren't reported. The file is read once, before the feed.
