//go:build go1.25

//go:debug asynctimerchan=0

// These tests run README.md's lookup loop on synctest's fake clock, which needs the two lines above.
package digester_test

import (
	"fmt"
	"math/rand"
	"strconv"
	"sync/atomic"
	"testing"
	"testing/synctest"
	"time"

	"digester"
)

const (
	quiet = 10 * time.Minute
	tick  = 10 * time.Second
	saves = 6 * 3600        // One a second, each on a new page whose title is that second's number.
	hang  = 100 * time.Hour // Longer than any test's feed.
)

// A lookup says how long a fetch for a page takes, and whether it works.
type lookup func(page int) (time.Duration, bool)

// runLoop checks that each page is published once, at the first tick at which it's quiet. It returns
// the pages whose digests had something missing.
func runLoop(t *testing.T, look lookup) (incomplete []int) {
	synctest.Test(t, func(t *testing.T) {
		d, err := digester.New(quiet, 24*time.Hour)
		if err != nil {
			t.Fatal(err)
		}
		defer d.Close()

		began := time.Now()
		savedAt := func(page int) time.Time { return began.Add(time.Duration(page) * time.Second) }
		go func() {
			for page := range saves {
				time.Sleep(time.Until(savedAt(page)))
				if _, err := d.Push(fmt.Sprintf("%d\t2\t1\tBo\t5\tb", page), time.Now()); err != nil {
					t.Error(err)
				}
			}
		}()

		ticks, ended := make(chan time.Time, 1), make(chan bool)
		go func() {
			for time.Now().Before(savedAt(saves).Add(quiet)) {
				time.Sleep(tick)
				select {
				case ticks <- time.Now():
				default: // A time.Ticker drops ticks too.
				}
			}
			close(ticks)
			close(ended)
		}()

		fetch := func(title string, revision int64) (string, bool) {
			page, _ := strconv.Atoi(title)
			takes, works := look(page)
			select {
			case <-time.After(takes):
				return fmt.Sprintf("%s\t%d\t0\tAnn\t5\ta", title, revision), works
			case <-ended:
				return "", false
			}
		}

		published, longestDelay := 0, time.Duration(0)
		digestWithLookups(d, ticks, fetch, func(digest digester.Digest) {
			delay := time.Since(savedAt(published)) - quiet
			if digest.Page != strconv.Itoa(published) || delay < 0 {
				t.Fatalf("page %s came %v after page %d was due", digest.Page, delay, published)
			}
			if len(digest.Missing) > 0 {
				incomplete = append(incomplete, published)
			}
			published, longestDelay = published+1, max(longestDelay, delay)
		})
		if published != saves || longestDelay >= tick {
			t.Errorf("%d of %d pages were published, up to %v after going quiet", published, saves, longestDelay)
		}
		synctest.Wait()
	})
	return incomplete
}

func TestFetchesThatFailOrHangDelayNoDigest(t *testing.T) {
	for _, takes := range []time.Duration{time.Second / 2, 5 * time.Second, hang} {
		t.Run(takes.String(), func(t *testing.T) {
			runLoop(t, func(int) (time.Duration, bool) { return takes, false })
		})
	}
}

func TestFetchesThatWorkLeaveNothingMissing(t *testing.T) {
	incomplete := runLoop(t, func(int) (time.Duration, bool) { return time.Second / 2, true })
	if len(incomplete) > 0 {
		t.Errorf("%d digests had something missing", len(incomplete))
	}
}

func TestNoMixOfFetchesDelaysADigest(t *testing.T) {
	for seed := range int64(4) {
		t.Run(fmt.Sprint("seed ", seed), func(t *testing.T) {
			random := rand.New(rand.NewSource(seed))
			var takes [saves]time.Duration
			var works [saves]bool
			for page := range saves {
				// The slowest take two seconds with the first seed, and over two hours with the last.
				takes[page], works[page] = time.Millisecond<<random.Int63n(12+4*seed), random.Intn(3) > 0
			}
			runLoop(t, func(page int) (time.Duration, bool) { return takes[page], works[page] })
		})
	}
}

func TestFetchesThatAreStuckStarveNoOthers(t *testing.T) {
	look := func(page int) (time.Duration, bool) {
		switch {
		case page%10_000 == 0:
			return hang, false
		case page%2 == 0:
			return 5 * time.Second, false
		default:
			return time.Second / 2, true
		}
	}
	for _, page := range runLoop(t, look) {
		if _, works := look(page); works {
			t.Fatalf("page %d's revision could be fetched, but is missing", page)
		}
	}
}

func TestAFetchThatFailedIsTriedAgain(t *testing.T) {
	var tries [saves]atomic.Int32
	incomplete := runLoop(t, func(page int) (time.Duration, bool) { return time.Second, tries[page].Add(1) > 2 })
	if len(incomplete) > 0 {
		t.Errorf("%d digests had something missing", len(incomplete))
	}
}
