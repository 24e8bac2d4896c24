# Recent Changes Digester
Volunteers who watch an online encyclopedia can't read every save. This library condenses the edit feed for them. Your Go service pushes it a line for each save, in any order. When a page goes quiet, the library gives you a digest of what survived, what was undone, and which editors kept reversing each other.

The rules are written and proved in Stet. They come with a Go package, and a small command that prints the digests of a feed.

## What a digest says
- An *episode* is the saves that a page has received since its last digest. Each digest covers one episode, and its saves are *waiting* until then.
- A *run* is one or more consecutive saves by one editor, which the digest shows as one entry.
- A *return* is a save that brings back earlier content. The digester spots it by the content's *fingerprint*, such as a SHA-1. The saves that a return passes over are *undone*, unless it's undone itself, and all the others have *survived*.
- A *reversal* is a return that changed the page. The digest names its editor, and the editors whose changes it removed.
- A *dispute* is two editors with three or more reversals between them, and at least one each way.

## Try it
You need Stet, Go 1.22 or later, and a C compiler. From this folder, build the library and digest the sample feed:

    stet release --lib c digester.stet -o hosts/go/lib
    cd hosts/go
    go run ./cmd/digest < cmd/digest/testdata/feed.tsv

That prints:

    "Pluto"
      survived  "Cy" [103], size 9000
      undone    "Dee" [106], size 9040 (+40), by 107
      survived  "Eli" [107], size 9000 (-40)
      undone    "Dee" [109], size 9040 (+40), by 110
      survived  "Eli" [110], size 9000 (-40)
      reversal  "Eli" reversed ["Dee"] in 107, back to 103
      reversal  "Dee" reversed ["Eli"] in 109, back to 106
      reversal  "Eli" reversed ["Dee"] in 110, back to 107
      dispute   "Dee" and "Eli" reversed each other 3 times
    "Tea"
      survived  "Ann" [101 102], size 5260
      undone    "Vic" [104], size 12 (-5248), by 105
      survived  "Bo" [105], size 5260 (+5248)
      (a revision is missing here)
      survived  "Bo" [111], size 5300
      reversal  "Bo" reversed ["Vic"] in 105, back to 102

The numbers in brackets are a run's revisions. On Tea, Ann made two saves, Vic wiped out nearly all of the page, and Bo put it back. On Pluto, Dee and Eli are in a dispute.

## Use it from Go
Build the library as above. Then make a module in a folder of your own, with the path of hosts/go in place of DIR:

    go mod init watcher
    go mod edit -require digester@v0.0.0 -replace digester=DIR

Save this program there as main.go. It pushes three saves out of order, and polls for their digest.

```go
package main

import (
	"fmt"
	"log"
	"time"

	"digester"
)

func main() {
	d, err := digester.New(10*time.Minute, 24*time.Hour) // quiet, memory
	if err != nil {
		log.Fatal(err)
	}
	defer d.Close()

	now := time.Now()
	for _, line := range []string{
		"Tea\t101\t90\tAnn\t5200\ta1",
		"Tea\t105\t104\tBo\t5200\ta1",
		"Tea\t104\t101\tVic\t12\tc3",
	} {
		if _, err := d.Push(line, now); err != nil {
			log.Print(err)
		}
	}

	digests, err := d.Poll(now.Add(10 * time.Minute)) // A service polls on a ticker.
	if err != nil {
		log.Fatal(err)
	}
	for _, digest := range digests {
		for _, run := range digest.Runs {
			fmt.Println(digest.Page, run.Editor, run.Revisions, "undone:", run.Undone != nil)
		}
	}
}
```

`go run .` prints:

    Tea Ann [101] undone: false
    Tea Vic [104] undone: true
    Tea Bo [105] undone: false

- `quiet` is how long a page goes without a new save before `Poll` digests it.
- `memory` is how long a save is remembered after its digest, so that a replay of it, or a return to it, is recognized.
- `Push` says that a new revision was `Accepted`. One that came before is `Replayed`, or `Conflicting` if its fields differ, and then the first line stands. A line that can't be read gives `ErrBadLine`, and changes nothing.
- `Flush` digests every page at once. Call it before `Close`.
- Goroutines may share a Digester. hosts/go/digest.go describes a digest's fields.

## The feed
A line is UTF-8, and has six fields with tabs between them. It may end in LF or CR LF, or have no ending.

| Field | What it is |
|-|-|
| page | A title or an id |
| revision | A whole number from 1 |
| parent | The revision that this one was saved on, or 0 if it created the page |
| editor | A name or an address |
| size | The page's size after the save |
| fingerprint | Text that's the same just when the content is, such as a SHA-1. It's empty if the content is hidden |

A revision is known by its page and its number. Pages, names and fingerprints are compared byte for byte.

When administrators hide a save's content, the feed gives its line with an empty fingerprint. The line still needs all five tabs and its other five fields. The save is ordered, merged and undone like any other, and digests don't mark it. But hidden content matches nothing, not even other hidden content, so such a save is never a return, and nothing returns to it. A later line that only hides a revision's fingerprint, or gives one that was hidden, is conflicting like any other that differs.

## What to watch out for
- **A page's id is safer than its title,** since a renamed page is a new page. A return to content from before the renaming may be missed, and a revision that's replayed under the new title is digested again.
- **`Flush` needs the real time,** since `memory` counts from it. If you give it an old time, its saves are forgotten too soon.
- **Make `memory` longer than your longest outage and replay together,** since a save that has been forgotten is digested again.
- **A return is only seen if the save that it goes back to is known.** That save has to be in the episode, still be remembered when the episode begins, or be looked up, as the next section shows. Otherwise the edit that the return removed is said to have survived.
- **Lookups must spell fingerprints just as the feed does.** `A1` and `a1` are different content, so the return would be missed with no warning.
- **A caller doesn't build after `go mod vendor`,** since that doesn't copy the library's header.
- **A very short `quiet` with a long `memory` is slow on a busy page,** since each digest goes over all that's remembered of its page. For scale, a made-up week at two saves a second (1.2 million, with replays and a day's memory) took 13 seconds and 170 MB.

## Look up what came before
On a page that has been idle, the digester hasn't seen the content before a vandal's edit, so it would say that the edit and its revert both survived. So it keeps a list of the revisions that it *wants*. If your service can fetch a revision, ask what's wanted on each tick, and have other goroutines fetch and supply it, so that no poll waits for them:

```go
lookups := make(chan digester.Wanted, 1000)
defer close(lookups)
var pending sync.Map // The revisions that are queued or being fetched.
for range 16 {
	go func() {
		for w := range lookups {
			if line, ok := fetch(w.Page, w.Revision); ok {
				if _, err := d.Supply(line); err != nil {
					log.Print(err)
				}
			}
			pending.Delete(w)
		}
	}()
}

for now := range ticks {
	digests, err := d.Poll(now)
	if err != nil {
		log.Fatal(err)
	}
	for _, digest := range digests {
		publish(digest)
	}

	wanted, err := d.Wanted()
	if err != nil {
		log.Fatal(err)
	}
	for _, w := range wanted {
		if len(lookups) == cap(lookups) {
			break // Waiting for room would delay the next poll.
		}
		if _, isPending := pending.LoadOrStore(w, true); !isPending {
			lookups <- w
		}
	}
}
```

Each digest is published at the first tick at which its page is quiet, however long fetches take. A fetch that fails goes to the back of the queue at the next tick. Give `fetch` a timeout, since one that hangs keeps one of the 16 goroutines, and make ticks much shorter than `quiet`, since each tick follows a gap by one more revision.

- `Supply` takes a line in the feed's form, or gives `ErrBadLine`. A revision that's already known is `Replayed` or `Conflicting`. Any other is `Taken` if it's wanted, or if its page has a waiting save with a higher number, so you can supply earlier history too, in any order. Otherwise it's `Unneeded`, and isn't kept.
- A line that's taken becomes a *background* save, which counts like a save from an earlier digest. It's in no run, and no run is merged across it. It's remembered for as long as the saves that were waiting when it was taken.
- If the feed was only late, `Push` still accepts that revision as new, and its fields replace the supplied ones.
- `Wanted` lists the parents of waiting saves that aren't known on their pages. So that a gap is followed to its end, it also lists the unknown parent of a background save that was taken since its page's last digest, if the page remembers a pushed save, waiting or digested, with a lower number than that parent. It changes nothing, and pages with nothing waiting don't slow it down. A revision that you can't fetch stays on the list until its page's digest.
- If your lookups are instant, as the command's are, you can put them off until just before a poll. `WantedOnQuiet(now)` lists only what's wanted on the pages that `Poll(now)` would digest, and `Wants` says whether one revision is wanted, such as the parent of one that you've just supplied. Other waiting pages slow down neither.
- A digest never waits for a lookup. Its `Missing` lists what was still wanted, which warns that its verdicts rest on less.

## The command
hosts/go/cmd/digest reads standard input for as long as it's open, and prints each page's digest when it goes quiet. When the feed ends, it prints the rest. It takes `-quiet` and `-memory`, which are `10m` and `24h` by default.

It reports a bad or conflicting line on standard error, and carries on. A last line that doesn't end in LF may have been cut, so it's a bad line. At an interrupt, the command stops reading, and digests each whole line that it had read, but may not report a cut one.

With `-history FILE`, a file of feed lines stands in for the encyclopedia. Just before a page's digest, the command supplies each of its wanted revisions that the file has, and follows a gap as far as the file goes. A digest that still lacks some ends with a line such as `  missing   [90 108]`. A bad line in the file is reported and skipped, and so is a last one with no LF. A file that can't be read ends the command with status 1.

## What's proved
These hold for the Stet library's exported calls, for any lines and times. A digest is judged by the saves of its page that are remembered when it's made, and core/faithful.stet says what it has to report.
- **A line is read just when it has the form above.** Its title, name and fingerprint are kept byte for byte, its content counts as hidden just when the fingerprint is empty, and a line that's refused changes nothing. Only one line ending is dropped, so a second one becomes part of the fingerprint.
- **Each pushed revision is in exactly one digest while it's remembered, whatever is supplied or hidden.** A pushed line that can be read is accepted just when its revision isn't known on that page, or is only background. Otherwise it's replayed if all of its fields match the first pushed line's, and conflicting if any differs. An accepted revision is in one run of the page's next digest, and of no later one.
- **A revision that was only supplied is in no run.** A supplied line gets the answer that's described above. Taking it adds a background save, changes no other save, and moves no page's quiet time.
- **Just the wanted revisions are listed,** once each, with pages in the order of a flush and a page's revisions lowest first. Asking about the quiet pages, or about one revision, agrees with that list. A digest's missing revisions are just those that its page still wanted, lowest first.
- **A save is remembered for `memory` after its digest,** and is then forgotten at the next new save on any page. But a page forgets nothing while it has saves waiting. A background save counts its time from its page's next digest.
- **The repaired order follows the parent links.** A save comes after its parent, unless they're in a loop. Forks, gaps and loops are ordered as NOTES.md says, and the order in which the saves arrived makes no difference. Unless a save's parent has a higher number, the saves are in the order of their numbers, whatever is missing or forked. "Before", "after" and "newest" below go by this order.
- **An edit is called undone just when a later save that survives went back to before it.** That save has the fingerprint of the one that it went back to, and the digest names both. An edit is never called undone when its fingerprint is that of the page's newest save.
- **Saves are never merged across a missing parent or a background save.** A run's saves are all by the editor that it names, each is the parent of the next, and they all survived or were undone together. Neighbors in a digest that fit this are always merged.
- **Runs are oldest first, with the right sizes.** A gap is shown before a run just when its parent isn't known and an earlier save is.
- **A digest lists just the reversals that its saves made,** oldest first. Each names its editor, the latest earlier save with the same fingerprint, and each editor whose change it was the first to remove. A save with the same fingerprint as the one before it isn't a change.
- **But a partial revert isn't held against its editor when it's removed along with the change that it went back to.** A partial revert is a return that took off only the later of several changes. Among the changes that one reversal removes, one with the same fingerprint as an earlier one doesn't get its editor named, though another of that editor's changes still can. Disputes count reversals in the same way. Fingerprints don't show why someone went back, so this also spares someone who really preferred that content.
- **A hidden save is never a return, and nothing returns to it.** The first return that passes over it reverses its editor, even if the save before it is hidden too.
- **A dispute is reported just when two editors have three or more reversals between them,** with at least one each way, and one in this digest. It's listed once, with the right count.
- **A poll only digests a page when all of its waiting saves are `quiet` old.** The library gives one digest at a time, until no quiet page is left or, in a flush, no save is waiting. Pages come out longest quiet first, and by title in a tie.
- Each push and each call for a digest ends. No index or sum in the library's own code can fail, apart from a count that reaches 2^56.

The proofs stop at the library's edge. They say nothing of a call that runs out of memory, or of how long a call takes. They also know nothing of a save that hasn't arrived or has been forgotten, or of what hidden content says. So:
- A replay that's older than `memory` may be digested again.
- "Survived" only means that no return was seen to undo the edit. An edit that a hidden save put back is still called undone.
- A digest with no gap and nothing missing may still lack a revert. A lost revision is only wanted if it's the parent of a save that arrived since the page's last digest, and below all of the page's pushed saves, only if that one was pushed.
- A partial revert isn't recognized if the change that it went back to is unknown or was removed by an earlier reversal, or if either is hidden. Finishing that one still reverses its editor.
- A reversal may be in no digest if the save that it removed, or went back to, arrives after the reverting save's digest.

## What's only tested
- The order of a digest's disputes and of a reversal's editors isn't proved, so only tests show that the whole digest is the same however its lines arrived. They compare whole digests with a plain model's, on feeds that are shuffled and replayed, and have gaps, conflicts, forks, loops and numbers that run against the links, with and without supplied lines and hidden content.
- Tests show that idle pages, digested saves and supplied history don't slow down asking what's wanted, and that the time that `-history` adds grows in step with the feed.
- Tests show that no lookup delays a digest in the loop above. It runs for six simulated hours, with fetches that work, fail and hang. Those tests need Go 1.25, and are left out by an older one.
- The reason that's given for a bad line is only tested.
- All of the Go code is only tested. That includes `Poll` and `Flush` collecting every digest, passing on times, `quiet` and `memory` to the microsecond, a system clock that's set, several goroutines at once, freeing each digest, the command's flags, history file and interrupts, and a feed of half a million saves.
- A test shows that if memory runs out inside the library, that Digester is lost, and its calls return errors.

`stet prove` checks the proofs, and `stet test --scripts` runs all of the tests. In hosts/go, `go test ./...` runs just the Go ones.

## What's checked at run time
The Go package refuses a negative `quiet` or `memory`, a time that's more than 18,000 years from 1970, and a call after `Close`.
