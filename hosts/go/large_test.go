package digester

import (
	"fmt"
	"math/rand"
	"testing"
	"time"
)

// A tally runs a feed through a Digester, and counts the digests that each revision is in.
type tally struct {
	t     *testing.T
	d     *Digester
	times []int // By revision, from 1.
}

func newTally(t *testing.T, revisions int) *tally {
	d, err := New(10*time.Minute, 24*time.Hour)
	if err != nil {
		t.Fatal(err)
	}
	t.Cleanup(d.Close)
	return &tally{t, d, make([]int, revisions)}
}

func (c *tally) push(line string, now time.Time) {
	c.count(c.d.Poll(now))
	if _, err := c.d.Push(line, now); err != nil {
		c.t.Fatal(err)
	}
}

func (c *tally) count(digests []Digest, err error) []Digest {
	if err != nil {
		c.t.Fatal(err)
	}
	for _, digest := range digests {
		for _, run := range digest.Runs {
			for _, revision := range run.Revisions {
				c.times[revision-1]++
			}
		}
	}
	return digests
}

// finish returns the last digests, having checked that each revision was in exactly one.
func (c *tally) finish(now time.Time) []Digest {
	digests := c.count(c.d.Flush(now))
	for i, times := range c.times {
		if times != 1 {
			c.t.Fatalf("revision %d is in %d digests", i+1, times)
		}
	}
	return digests
}

func line(page, revision, parent, editor, content int) string {
	return fmt.Sprintf("Article number %d\t%d\t%d\tEditor %d\t5000\t%040x", page, revision, parent, editor, content)
}

// This has two saves a second, which is about the rate of English Wikipedia.
func TestLargeThreeDaysOfSavesWithReplays(t *testing.T) {
	const revisions, replayed = 3 * 24 * 3600 * 2, 2 * 3600 * 2
	c := newTally(t, revisions)
	random := rand.New(rand.NewSource(1))
	popular := rand.NewZipf(random, 1.01, 20, 7_000_000)
	newest := map[int]int{}
	var recent [replayed]string
	now := start
	for r := 1; r <= revisions; r++ {
		page := int(popular.Uint64())
		now = now.Add(time.Second / 2)
		recent[r%replayed] = line(page, r, newest[page], random.Intn(5), random.Intn(50))
		newest[page] = r
		c.push(recent[r%replayed], now)
		if r%100_000 == 0 {
			for _, again := range recent {
				c.push(again, now)
			}
		}
	}
	c.finish(now)
}

func TestLargeEditWarThatArrivesBackward(t *testing.T) {
	const revisions = 300_000
	c := newTally(t, revisions)
	for r := revisions; r >= 1; r-- {
		c.push(line(1, r, r-1, r%2, r%2), start)
	}
	if disputes := c.finish(start)[0].Disputes; len(disputes) != 1 || disputes[0].Reversals != revisions-2 {
		t.Fatalf("got %v", disputes)
	}
}

// Each return passes over all of the earlier ones, and every save has its own editor.
func TestLargeNestOfReturns(t *testing.T) {
	const revisions = 300_001
	c := newTally(t, revisions)
	for r := 1; r <= revisions; r++ {
		c.push(line(1, r, r-1, r, min(r, revisions+1-r)), start)
	}
	if reversals := c.finish(start)[0].Reversals; len(reversals) != revisions/2 {
		t.Fatalf("got %d reversals", len(reversals))
	}
}

// All but the first and last saves are hidden, and every save has its own editor.
func TestLargeReturnOverHiddenSavesThatAreReplayed(t *testing.T) {
	const revisions = 300_000
	c := newTally(t, revisions)
	c.push(line(1, 1, 0, 1, 1), start)
	for range 2 {
		for r := 2; r < revisions; r++ {
			c.push(fmt.Sprintf("Article number 1\t%d\t%d\tEditor %d\t12\t", r, r-1, r), start)
		}
	}
	c.push(line(1, revisions, revisions-1, revisions, 1), start)
	if reversals := c.finish(start)[0].Reversals; len(reversals) != 1 || len(reversals[0].Reversed) != revisions-2 {
		t.Fatalf("got %d reversals, or the wrong editors", len(reversals))
	}
}

// If each call went over the idle pages, or the busy page's digested saves, this would take minutes.
func TestLargeMemoryDoesNotSlowAsking(t *testing.T) {
	const idle, busy = 200_000, 200_000
	c := newTally(t, idle+busy)
	for r := 1; r <= idle+busy; r++ {
		c.push(line(min(r, idle+1), r, r-1, 1, r), start)
	}
	c.finish(start)
	c.push(line(idle+1, 900_001, 900_000, 1, 1), start)

	began := time.Now()
	for calls := range 200_000 {
		checkWanted(t, c.d, Wanted{fmt.Sprint("Article number ", idle+1), 900_000})
		if time.Since(began) > 20*time.Second {
			t.Fatalf("only %d calls were made in 20 seconds", calls)
		}
	}
}

// The later half is pushed, and the earlier half supplied.
func TestLargeEditWarThatIsHalfBackground(t *testing.T) {
	const revisions = 300_000
	d := open(t, time.Minute)
	for r := revisions/2 + 1; r <= revisions; r++ {
		if _, err := d.Push(line(1, r, r-1, r%2, r%2), start); err != nil {
			t.Fatal(err)
		}
	}
	for r := 1; r <= revisions/2; r++ {
		supply(t, d, line(1, r, r-1, r%2, r%2), Taken)
		supply(t, d, line(1, revisions+r, revisions+r-1, 0, 0), Unneeded)
	}
	digests, err := d.Flush(start)
	if err != nil || len(digests[0].Runs) != revisions/2 {
		t.Fatalf("got %v, or the wrong runs", err)
	}
	if disputes := digests[0].Disputes; len(disputes) != 1 || disputes[0].Reversals != revisions-2 {
		t.Fatalf("got %v", disputes)
	}
}

// If each call went over the supplied saves, or their parents that aren't wanted, this would take minutes.
func TestLargeGapIsFollowedBesideScatteredHistory(t *testing.T) {
	const first, last = 200_000, 400_000
	d := open(t, time.Minute)
	for _, r := range []int{first, last} {
		if _, err := d.Push(line(1, r, r-1, 1, r), start); err != nil {
			t.Fatal(err)
		}
	}
	for r := 1; r < first; r += 2 {
		supply(t, d, line(1, r, r-1, 1, r), Taken)
	}

	began := time.Now()
	for r := last - 1; r > first; r-- {
		checkWanted(t, d, Wanted{"Article number 1", int64(r)})
		supply(t, d, line(1, r, r-1, 1, r), Taken)
		if time.Since(began) > 20*time.Second {
			t.Fatalf("only %d revisions were supplied in 20 seconds", last-r)
		}
	}
	checkWanted(t, d)
}
