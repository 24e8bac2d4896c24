# Reviews

## 2027-01-07, at 81586a3
One bug was found, in the command's speed. No digest broke a rule of SPEC.md, README.md or NOTES.md.

Below, spaces in a line stand for tabs, and `∅` for an empty field. Quiet is 10 minutes and memory is 24 hours.

### What was tried
All of it ran through the release build, from Go or the command.
- The ticket's six cases, and 20,000 random feeds (1.3 million calls) against a separate model. They mixed hidden content, replays, conflicts, gaps, forks, supplied lines, expiry, times that go backward, odd titles and numbers up to 2^63-1. Every answer agreed.
- One page of 300,000 saves, as a chain, a loop, one wide fork and all gaps, and a line of 180 MB. Each took about a second. A month of pushing and supplying kept a steady amount of memory. Eight goroutines opened and closed 160,000 Digesters.
- The command with a cut feed, signals, a full disk and its own output as input. A history file that's cut, linked, emptied while in use, or a folder.

### Bug: with `-history`, a long feed takes minutes where seconds would do
The input is a month of saves at two a second, over 2.9 million pages, and a history file with one line that no page wants:

    awk 'BEGIN { for (i = 1; i <= 5200000; i++) printf "Article number %d\t%d\t%d\tAnn\t5\t%d\n", i * 7919 % 2900000, i + 2900000, i, i }' > feed.tsv
    printf 'Tea\t90\t80\tAnn\t5200\ta1\n' > history.tsv
    digest -history history.tsv < feed.tsv > digests.txt

It should take about as long as it does without the flag, since nothing is supplied, and the digests only gain their `missing` lines. It took 106 s, against 19 s. With a history file that has every wanted revision, it took 71 s, of which 4 s went to reading that file.

A more lifelike feed, with pages drawn at random and 40-digit fingerprints, did worse. The extra time grows about as the square of the feed's length:

| Saves | No flag | The one-line history |
|-|-|-|
| 0.6 million | 4 s | 6 s |
| 1.2 million | 7 s | 15 s |
| 2.4 million | 14 s | 52 s |
| 5.2 million | 37 s | 252 s |

This hurts someone who runs a saved feed through the command.

### Gaps for the owner to decide
Each of these was seen. None is counted as a bug, since the tickets or the notes allow it or leave it open.

1. **A lookup can remove the only warning of a wrong verdict.** The feed is `Tea 1 0 Ann 10 a`, `Tea 2 1 Vic 99 b` and `Tea 5 4 Dee 30 d`. The history has Bo's revert, `Tea 3 2 Bo 10 a`, and `Tea 4 3 Cy 20 c`. Only 4 is looked up, so Vic "survived", with no gap and nothing missing. Without `-history`, the digest at least shows the gap. Should a gap that's only partly filled still be wanted, or shown?
2. **Hidden content that's put back looks like an ordinary edit.** Vic saves `∅`, Bo reverts it, they do so again, and Vic saves `∅` a third time. Bo's reverts and Vic's last save all "survived", with no dispute and no mark, though the libel may be on the page. This is the open question in NOTES.md.
3. **A save whose editor is hidden too is in no digest.** `Tea 2 1 ∅ 12 ∅` is refused, whether pushed or supplied. Between `Tea 1 0 Ann 10 a` and `Tea 3 2 Bo 10 a`, it leaves a gap and no reversal, and 2 stays wanted. The ticket asks for that, but it's the harm that the ticket set out to end.
4. **A file that's cut in its last field gives a wrong verdict, with no warning.** The feed is `Tea 2 1 Vic 12 b` and `Tea 3 2 Bo 10 a1`, and the history ends in `Tea 1 0 Ann 10 a`, cut from `a1`. Vic "survived", nothing is missing, and the status is 0. A feed that's cut just after the revert's fifth tab does the same. Should a last line with no ending be reported?
5. **A doubled line ending makes hidden saves match.** Push `Tea 1 0 Ann 10 ∅`, `Tea 2 1 Cy 12 b` and `Tea 3 2 Vic 99 ∅`, each ending in CR CR LF, or each in LF LF. The spare byte is taken as the fingerprint, so Cy is "undone" and Vic "reversed" Cy. Should a field with a CR or an LF be refused?
6. **A byte order mark splits a page in two.** With one before `Tea 1 0 Ann 10 a`, that save gets a digest of its own, and a later return to it is missed.
7. **A hangup loses every waiting save.** The command flushes at SIGINT and SIGTERM, but prints nothing at SIGHUP.

These could also hurt, and still behave as NOTES.md says. The owner has settled most of them.
- A replayed revision is in two digests after a restart, after one new save dated a year ahead, or after one new save that follows a 25-hour outage.
- An edit war with a save every nine minutes got no digest in three days.
- Three accounts that take turns against Bo make no dispute.
- Vandalism that arrives after its revert's digest is called undone, but no digest lists the reversal.
- A revert on a branch that lost has the vandalism called undone, though the newest save was built on it.

## 2027-01-07, at 570e008
This second review looked where the first didn't, and found no new bug. The code hasn't changed, so the first one's bug is still open. Lines and settings are written as above.

### What was tried
All of it ran through the release build, from the command or from a separate Go module that was set up as README.md says.
- 60,000 pages with known answers, built from good edits and from vandalism that was reverted, some of it hidden or lost. Six goroutines pushed them shuffled and repeated, while asking, supplying and polling, with and without Go's race detector. Every verdict was right, and every pushed revision was in one digest.
- 400,000 saves at a time, with revision numbers that are multiples of 2^8 to 2^44, arrival orders that are hard to sort, long titles and names that barely differ, and every page tied. Each took under four seconds.
- A busy page with a `quiet` from 5 seconds to 10 minutes and a `memory` from a day to a month. The first push after an outage took 0.13 s at most.
- 50,000 Digesters open at once, closing one with saves waiting, empty lines, NUL bytes, leading zeros and numbers just past 2^63-1.
- README.md's lookup loop with slow and failing fetches. The command when it's paused, when its output is blocked, and at Ctrl-C in a pipeline.
- Pages that are renamed, blanked twice, made again or given an imported save.

### More gaps for the owner to decide
Each of these was seen. None is counted as a bug, since the library gives the answers that the notes describe. The first comes nearest.

8. **README.md's lookup loop stops the digests when fetches fail.** It says that a digest never waits for a lookup, but the loop only polls after it has tried every wanted revision, and it tries each failure again on every tick. A service that copies it falls further and further behind. The table is for six hours on Go's fake clock, with a tick every 10 seconds and a save on an idle page every second. Should the loop that's shown limit its time on lookups?

   | Each fetch | Digests | Longest delay after a page went quiet |
   |-|-|-|
   | Works in 0.5 s | 20,991 | 15 s |
   | Fails at once | 20,991 | 9 s, with 1.3 million fetches |
   | Fails after 0.5 s | 15,481 | 2 hours |
   | Fails after 5 s | 0 | No digest came |

9. **Two people who clean up together are said to be in a dispute.** Two vandals edit a page, Bo reverts just the second, and Cy goes back to before both. That counts as Cy reversing Bo. If it happens three times within `memory`, with their roles swapped once, the digest says that Bo and Cy "reversed each other 3 times", though neither ever put back what the other removed.
10. **A second blanking makes the first one survive.** The feed is `Tea 1 0 Ann 10 a`, `Tea 2 1 Vic 0 e`, `Tea 3 2 Bo 10 a`, `Tea 4 3 Cy 50 c` and `Tea 5 4 Wes 0 e`. All blank pages have one fingerprint, so Vic "survived", Bo's revert is "undone", and Wes "reversed" Bo. Should a return to an empty page count?
11. **A rename hides a revert, and can put a revision in two digests.** The feed is `Tea 1 0 Ann 10 a`, `Tea 2 1 Vic 99 b`, and then under the new title `Chai 3 2 Cy 99 b` and `Chai 4 3 Bo 10 a`. Vic "survived", and no reversal is listed. If a replay gives 2 under the new title, it's in both pages' digests. A page's id avoids both, but README.md offers "a title or an id" with no warning.
12. **A flush with an old time ends the protection against replays.** Push `Tea 1 0 Ann 10 a` at `time.Now()`, and call `Flush(time.Time{})`, as a caller might who thinks that a flush ignores its time. After one new save on any page, Tea 1 is accepted and digested again. Should a digest's time be allowed to come before its saves'?
13. **A lookup in another spelling gives a wrong verdict, with no warning.** The feed is `Tea 2 1 Vic 12 b2` and `Tea 3 2 Bo 10 a1`, and the history has `Tea 1 0 Ann 10 A1`. Vic "survived", and nothing is missing. A service whose lookups spell fingerprints differently from its feed would miss every such revert.
14. **Ctrl-C on a pipeline sometimes digests half a line.** It ends the feed's writer too, so the command may see the feed end before it sees the interrupt. With the last line cut at `Tea 3 2 Bo 10 a`, from `a1`, 37 of 100 runs printed Bo's revert as an ordinary edit, and the rest left it out. This is an everyday way to reach gap 4.
15. **After a pause, the command polls before it reads what's waiting.** With `-quiet 1s`, it was stopped for just over a second, and a revert was written to it 0.2 s after the vandalism. In all 20 runs, the vandalism "survived", and the revert came in a second digest.

Three smaller things:
- After `go mod vendor`, a caller doesn't build, since the library's header isn't copied.
- While its output is blocked, neither SIGINT nor SIGTERM ends the command, even if it's repeated. It loses nothing once the output is read.
- With `-history /dev/stdin`, the history takes the whole feed, and the command prints nothing and ends with status 0.
