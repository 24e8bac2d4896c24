package digester

import (
	"errors"
	"fmt"
	"math"
	"math/rand"
	"slices"
	"strings"
	"sync"
	"testing"
	"time"
)

func TestWantedRevisionsReachGo(t *testing.T) {
	d := open(t, 0, time.Hour)
	checkWanted(t, d)
	push(t, d, fmt.Sprintf("Tea 7 %d ann 1 a", math.MaxInt64), Accepted)
	push(t, d, "Tea 4 3 cy 3 c", Accepted)
	push(t, d, "Café 12 11 cy 5 e", Accepted)
	checkWanted(t, d, Wanted{"Café", 11}, Wanted{"Tea", 3}, Wanted{"Tea", math.MaxInt64})
}

func TestWhatQuietPagesWantReachesGo(t *testing.T) {
	d := open(t, time.Minute, time.Hour)
	pushAt(t, d, "Tea 4 3 cy 3 c", noon, Accepted)
	pushAt(t, d, "Café 12 11 cy 5 e", noon.Add(time.Microsecond), Accepted)
	for count := range 3 {
		now := noon.Add(time.Minute + time.Duration(count-1)*time.Microsecond)
		want := []Wanted{{"Tea", 3}, {"Café", 11}}[:count]
		if got, err := d.WantedOnQuiet(now); !slices.Equal(got, want) || err != nil {
			t.Errorf("got %v and %v, not %v", got, err, want)
		}
	}
}

func TestAnyRevisionCanBeAskedAbout(t *testing.T) {
	d := open(t, time.Minute, time.Hour)
	push(t, d, "Café 12 11 cy 5 e", Accepted)
	for _, w := range []Wanted{{"Café", 0}, {"Café", -1}, {"\xff", 11}, {"", 11}, {"Café", 12}, {"Café", 11}} {
		if got, err := d.Wants(w); got != (w == Wanted{"Café", 11}) || err != nil {
			t.Errorf("%v gave %v and %v", w, got, err)
		}
	}
}

func TestAskingAgainAndAgainFitsInBoundedMemory(t *testing.T) {
	d := open(t, 0, time.Hour)
	d.state.heap.limit = 1 << 20
	longTitle := strings.Repeat("x", 300)
	push(t, d, longTitle+" 2 1 ann 5 a", Accepted)
	for range 20_000 {
		checkWanted(t, d, Wanted{longTitle, 1})
	}
}

func TestEachAnswerToASupplyReachesGo(t *testing.T) {
	d := open(t, time.Minute, time.Hour)
	push(t, d, "Tea 105 104 Bo 5200 a1", Accepted)
	supply(t, d, "Tea 104 90 Vic 12 c3", Taken)
	supply(t, d, "Tea 104 90 Vic 12 c3", Replayed)
	supply(t, d, "Tea 104 90 Vic 13 c3", Conflicting)
	supply(t, d, "Tea 106 105 Vic 12 c3", Unneeded)
	if _, err := d.Supply(tabbed("Tea 80 70 Cy 5")); !errors.Is(err, ErrBadLine) {
		t.Errorf("a bad line gave %v", err)
	}
	checkWanted(t, d)
}

// contents gives each digest's page and revisions, without its verdicts.
func contents(digests []Digest, err error) string {
	var pages []string
	for _, digest := range digests {
		var revisions []int64
		for _, run := range digest.Runs {
			revisions = append(revisions, run.Revisions...)
		}
		pages = append(pages, fmt.Sprint(digest.Page, revisions))
	}
	return fmt.Sprint(pages, err)
}

func TestSupplyingNeverChangesWhatIsDigestedOrWhen(t *testing.T) {
	plain, supplied := open(t, 10*time.Minute, time.Hour), open(t, 10*time.Minute, time.Hour)
	random, now, taken := rand.New(rand.NewSource(1)), noon, 0
	for i := range 20_000 {
		now = now.Add(time.Duration(random.Intn(4)) * time.Minute)
		r := 4 + i/4 + random.Intn(30)
		text := madeUpLine(r%3, r, r-3, r%2, random.Intn(3))
		var got, want string
		switch random.Intn(3) {
		case 0:
			got, want = fmt.Sprint(supplied.Push(text, now)), fmt.Sprint(plain.Push(text, now))
		case 1:
			got, want = contents(supplied.Poll(now)), contents(plain.Poll(now))
		default:
			if arrival, err := supplied.Supply(text); err != nil {
				t.Fatal(err)
			} else if arrival == Taken {
				taken++
			}
		}
		if got != want {
			t.Fatalf("call %d gave %s, not %s", i, got, want)
		}
	}
	if taken < 100 {
		t.Fatalf("only %d lines were taken", taken)
	}
}

// The feed runs backward, so each save's parent is supplied first. Every third one is never pushed.
func TestGoroutinesThatSupplyGetJustThePushedRevisionsOnce(t *testing.T) {
	const goroutines, revisions, pages = 4, 2000, 50
	d := open(t, 0, time.Hour)
	lineOf := func(r int) string { return madeUpLine(r%pages, r, max(r-pages, 0), 1, r%4) }
	var received [goroutines][]Digest
	var group sync.WaitGroup
	for g := range goroutines {
		group.Add(1)
		go func() {
			defer group.Done()
			for r := revisions; r >= 1; r-- {
				if r%3 == 0 {
					continue
				}
				_, pushErr := d.Push(lineOf(r), noon)
				wanted, wantedErr := d.Wanted()
				for _, w := range wanted {
					if _, err := d.Supply(lineOf(int(w.Revision))); err != nil {
						t.Error(err)
					}
				}
				digests, pollErr := d.Poll(noon)
				if err := errors.Join(pushErr, wantedErr, pollErr); err != nil {
					t.Error(err)
				}
				received[g] = append(received[g], digests...)
			}
		}()
	}
	group.Wait()

	c := tally{t, d, make([]int, revisions)}
	c.count(slices.Concat(received[:]...), nil)
	for r := 1; r <= revisions; r++ {
		if want := min(r%3, 1); c.times[r-1] != want {
			t.Fatalf("revision %d is in %d digests, not %d", r, c.times[r-1], want)
		}
	}
}
