package digester

// These are the helpers that more than one file of tests uses.

import (
	"fmt"
	"slices"
	"strings"
	"testing"
	"time"
)

var noon = time.Date(2027, 1, 7, 12, 0, 0, 0, time.UTC)

// open returns a Digester that's closed when the test ends.
func open(t *testing.T, quiet, memory time.Duration) *Digester {
	t.Helper()
	d, err := New(quiet, memory)
	if err != nil {
		t.Fatal(err)
	}
	t.Cleanup(d.Close)
	return d
}

// tabbed lets a line be written with spaces in place of its tabs. Each helper that takes a line uses it.
func tabbed(line string) string { return strings.ReplaceAll(line, " ", "\t") }

func title(page int) string { return fmt.Sprint("Article_number_", page) }

// madeUpLine is about as long as a real line. It has tabs and no spaces, so any call can take it.
func madeUpLine(page, revision, parent, editor, content int) string {
	return fmt.Sprintf("%s\t%d\t%d\tEditor_%d\t5000\t%040x", title(page), revision, parent, editor, content)
}

func push(t *testing.T, d *Digester, line string, want Arrival) {
	t.Helper()
	pushAt(t, d, line, noon, want)
}

func pushAt(t *testing.T, d *Digester, line string, now time.Time, want Arrival) {
	t.Helper()
	if got, err := d.Push(tabbed(line), now); got != want || err != nil {
		t.Fatalf("%q gave %v and %v, not %v", line, got, err, want)
	}
}

func supply(t *testing.T, d *Digester, line string, want Arrival) {
	t.Helper()
	if got, err := d.Supply(tabbed(line)); got != want || err != nil {
		t.Fatalf("%q gave %v and %v, not %v", line, got, err, want)
	}
}

func checkWanted(t *testing.T, d *Digester, want ...Wanted) {
	t.Helper()
	if got, err := d.Wanted(); !slices.Equal(got, want) || err != nil {
		t.Fatalf("got %v and %v, not %v", got, err, want)
	}
}

// A tally runs a feed through a Digester, and counts the digests that each revision is in.
type tally struct {
	t     *testing.T
	d     *Digester
	times []int // By revision, from 1.
}

func newTally(t *testing.T, revisions int) *tally {
	return &tally{t, open(t, 10*time.Minute, 24*time.Hour), make([]int, revisions)}
}

func (c *tally) push(line string, now time.Time) {
	c.count(c.d.Poll(now))
	if _, err := c.d.Push(tabbed(line), now); err != nil {
		c.t.Fatal(err)
	}
}

func (c *tally) count(digests []Digest, err error) []Digest {
	if err != nil {
		c.t.Fatal(err)
	}
	for _, digest := range digests {
		for _, run := range digest.Runs {
			for _, revision := range run.Revisions {
				c.times[revision-1]++
			}
		}
	}
	return digests
}

// finish returns the last digests, having checked that each revision was in exactly one.
func (c *tally) finish(now time.Time) []Digest {
	digests := c.count(c.d.Flush(now))
	c.checkEachOnce()
	return digests
}

func (c *tally) checkEachOnce() {
	for i, times := range c.times {
		if times != 1 {
			c.t.Fatalf("revision %d is in %d digests", i+1, times)
		}
	}
}
