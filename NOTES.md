# Notes

## Rules that must always hold
1. Every pushed revision appears in exactly one digest, even if its content is hidden or a recent part of the feed is replayed, and whatever is supplied and whenever.
2. An edit counts as undone only when an earlier fingerprint returns. Hidden content has no fingerprint, so a hidden save is never a return, and nothing returns to it.
3. What the page says at the time of its digest is never reported as undone.
4. Saves are never merged across a missing revision, and nobody is credited with another editor's save.
5. A page's digest doesn't depend on the order in which its lines arrived. A supplied line only counts as one of them if it was taken.
6. A page is digested when it has gone quiet, and not before, unless the caller flushes. Supplying never delays or hastens it, and nor does any fetch in the loop that README.md shows.
7. Nobody is said to be in a dispute unless they reversed someone who also reversed them.
8. A revision that was only supplied is in no run of any digest.
9. When lookups only partly fill a gap, the page's next digest lists the unknown parent of each save that was taken as missing, provided that the page then remembers a pushed save with a lower number than that parent. A lower save that's only pushed after that digest doesn't make the parent missing.
10. Finishing someone's partial revert doesn't count as reversing them, provided that the same reversal also removes an earlier change with that revert's fingerprint. A change that an earlier reversal removed doesn't spare them, and they can still be reversed for another change of theirs.

## Other rules

### Lines
- A line with an empty editor is refused, so that revision is in no digest, and shows as a gap.
- The command takes a byte order mark as part of the first title.
- In a history file, the first good line for a page's revision stands, and later ones aren't reported. The file is read once, before the feed.

### Time and memory
- Times are taken as the caller gives them, even far in the future. A new save with such a time holds its page until a flush, and makes the digested saves of every page with none waiting expire. If the times all come straight from Go's `time.Now`, setting the system's clock makes no difference.
- A page's quiet time counts from the latest time given with any of its waiting saves, so a line that isn't accepted doesn't keep it active. A page that never goes quiet gets no digest until the caller flushes.
- An episode ends when it's digested. A save that arrives after the quiet time, but before the poll, still joins it.
- Only a pushed line that's accepted makes old saves expire, even if its revision was supplied before. So a replay that comes straight after an outage is recognized. But the outage counts against `memory`. If it was longer, and a new save comes before the replay has ended, the rest of the replay is digested again.
- A digester lives in memory, so after a restart the new one digests whatever it's given, including revisions that the old one did.

### Order and runs
- Saves are in the order of their numbers, except that a save's ancestors are moved ahead of it. So if 4 follows 1, and 3 follows a missing 2, that's a fork, in the order 1, 3, 4. A loop of links starts at its lowest revision, unless a still lower one descends from the loop.
- A fork's branches are read as one history. So a save that lost a race is said to have survived, and if it was a return, what it passed over is called undone, though the other branch kept it.
- Saves of any size are merged into a run, and a run never spans two digests.
- A background save on another branch splits a run. If Ann saves 1, and then 3 on top of it, and 2 is supplied, her runs are [1] and [3]. A save from an earlier digest in that place leaves [1 3].

### Returns, reversals and disputes
- What the page says is the content of its last remembered save, in the repaired order. If that save is hidden, it counts as new content, and what was undone before it stays undone.
- Fingerprints are compared across gaps, and with saves in earlier digests. That goes for a return, and for a save that isn't a change, which reverses nobody and doesn't get its editor reversed.
- An edit that's removed and then put back has survived, and its removal is undone. Both returns are listed as reversals.
- Putting hidden content back is no reversal. If Vic keeps restoring a libel that's hidden each time, and Bo keeps reverting it, a digest lists Bo's reversals, none by Vic, and no dispute.
- A dispute is between two different editors. One who undoes their own save makes a reversal that counts toward no dispute, and editors who take turns on one side aren't added together.
- A dispute counts all of a page's remembered reversals, and is reported by each digest that lists one of them. A background save's reversal counts, but is never listed. A digest lists its disputes in the order of their first reversals in it.

### From one digest to the next
- A digest is final. A save that arrives after its neighbors' digest goes in the page's next one. If an edit is undone after its digest, the later digest lists the reversal, and not the edit again.
- A reversal is only listed in the digest of the save that made it. If a late save only reveals it after that digest, a dispute that it completes waits for the next reversal.
- A digest may point to a revision from another digest, as the one that undid a run or that a reversal went back to. Only its runs list the revisions that belong to it.
