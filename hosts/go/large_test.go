package digester

import (
	"fmt"
	"math/rand"
	"testing"
	"time"
)

// This has two saves a second, which is about the rate of English Wikipedia.
func TestLargeThreeDaysOfSavesWithReplays(t *testing.T) {
	const revisions, replayed = 3 * 24 * 3600 * 2, 2 * 3600 * 2
	c := newTally(t, revisions)
	random := rand.New(rand.NewSource(1))
	popular := rand.NewZipf(random, 1.01, 20, 7_000_000)
	newest := map[int]int{}
	var recent [replayed]string
	now := noon
	for r := 1; r <= revisions; r++ {
		page := int(popular.Uint64())
		now = now.Add(time.Second / 2)
		recent[r%replayed] = madeUpLine(page, r, newest[page], random.Intn(5), random.Intn(50))
		newest[page] = r
		c.push(recent[r%replayed], now)
		if r%100_000 == 0 {
			for _, again := range recent {
				c.push(again, now)
			}
		}
	}
	c.finish(now)
}

func TestLargeEditWarThatArrivesBackward(t *testing.T) {
	const revisions = 300_000
	c := newTally(t, revisions)
	for r := revisions; r >= 1; r-- {
		c.push(madeUpLine(1, r, r-1, r%2, r%2), noon)
	}
	if disputes := c.finish(noon)[0].Disputes; len(disputes) != 1 || disputes[0].Reversals != revisions-2 {
		t.Fatalf("got %v", disputes)
	}
}

// Each return passes over all of the earlier ones, and every save has its own editor.
func TestLargeNestOfReturns(t *testing.T) {
	const revisions = 300_001
	c := newTally(t, revisions)
	for r := 1; r <= revisions; r++ {
		c.push(madeUpLine(1, r, r-1, r, min(r, revisions+1-r)), noon)
	}
	if reversals := c.finish(noon)[0].Reversals; len(reversals) != revisions/2 {
		t.Fatalf("got %d reversals", len(reversals))
	}
}

// All but the first and last saves are hidden, and every save has its own editor.
func TestLargeReturnOverHiddenSavesThatAreReplayed(t *testing.T) {
	const revisions = 300_000
	c := newTally(t, revisions)
	c.push(madeUpLine(1, 1, 0, 1, 1), noon)
	for range 2 {
		for r := 2; r < revisions; r++ {
			c.push(fmt.Sprintf("%s %d %d Editor_%d 12 ", title(1), r, r-1, r), noon)
		}
	}
	c.push(madeUpLine(1, revisions, revisions-1, revisions, 1), noon)
	if reversals := c.finish(noon)[0].Reversals; len(reversals) != 1 || len(reversals[0].Reversed) != revisions-2 {
		t.Fatalf("got %d reversals, or the wrong editors", len(reversals))
	}
}

// If each call went over the idle pages, or the busy page's digested saves, this would take minutes.
func TestLargeMemoryDoesNotSlowAsking(t *testing.T) {
	const idle, busy = 200_000, 200_000
	c := newTally(t, idle+busy)
	for r := 1; r <= idle+busy; r++ {
		c.push(madeUpLine(min(r, idle+1), r, r-1, 1, r), noon)
	}
	c.finish(noon)
	c.push(madeUpLine(idle+1, 900_001, 900_000, 1, 1), noon)

	began := time.Now()
	for calls := range 200_000 {
		checkWanted(t, c.d, Wanted{title(idle + 1), 900_000})
		if time.Since(began) > 20*time.Second {
			t.Fatalf("only %d calls were made in 20 seconds", calls)
		}
	}
}

// The later half is pushed, and the earlier half supplied.
func TestLargeEditWarThatIsHalfBackground(t *testing.T) {
	const revisions = 300_000
	d := open(t, time.Minute, time.Hour)
	for r := revisions/2 + 1; r <= revisions; r++ {
		push(t, d, madeUpLine(1, r, r-1, r%2, r%2), Accepted)
	}
	for r := 1; r <= revisions/2; r++ {
		supply(t, d, madeUpLine(1, r, r-1, r%2, r%2), Taken)
		supply(t, d, madeUpLine(1, revisions+r, revisions+r-1, 0, 0), Unneeded)
	}
	digests, err := d.Flush(noon)
	if err != nil || len(digests[0].Runs) != revisions/2 {
		t.Fatalf("got %v, or the wrong runs", err)
	}
	if disputes := digests[0].Disputes; len(disputes) != 1 || disputes[0].Reversals != revisions-2 {
		t.Fatalf("got %v", disputes)
	}
}

// If each call went over the supplied saves, or their parents that aren't wanted, this would take minutes.
func TestLargeGapIsFollowedBesideScatteredHistory(t *testing.T) {
	const first, last = 200_000, 400_000
	d := open(t, time.Minute, time.Hour)
	for _, r := range []int{first, last} {
		push(t, d, madeUpLine(1, r, r-1, 1, r), Accepted)
	}
	for r := 1; r < first; r += 2 {
		supply(t, d, madeUpLine(1, r, r-1, 1, r), Taken)
	}

	began := time.Now()
	for r := last - 1; r > first; r-- {
		checkWanted(t, d, Wanted{title(1), int64(r)})
		supply(t, d, madeUpLine(1, r, r-1, 1, r), Taken)
		if time.Since(began) > 20*time.Second {
			t.Fatalf("only %d revisions were supplied in 20 seconds", last-r)
		}
	}
	checkWanted(t, d)
}
