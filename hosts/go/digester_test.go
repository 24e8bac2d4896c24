package digester

import (
	"errors"
	"fmt"
	"math"
	"reflect"
	"slices"
	"strings"
	"sync"
	"testing"
	"time"
)

func TestEveryFieldReachesGo(t *testing.T) {
	d := open(t, time.Minute, time.Hour)
	for _, line := range []string{
		"Café 17 16 bo 10 a", "Café 11 10 cy 10 a", "Café 13 12 zoë 25 b",
		"Café 12 11 zoë 20 x", "Café 15 14 zoë 25 b", "Café 14 13 bo 10 a",
	} {
		push(t, d, line, Accepted)
	}
	push(t, d, "Café 11 10 cy 10 a", Replayed)
	push(t, d, "Café 11 10 cy 10 z", Conflicting)
	if early, err := d.Poll(noon.Add(time.Minute - time.Microsecond)); early != nil || err != nil {
		t.Fatalf("before the page was quiet, got %v and %v", early, err)
	}

	more, less := int64(15), int64(-15)
	want := []Digest{{
		Page: "Café",
		Runs: []Run{
			{Editor: "cy", Revisions: []int64{11}, Size: 10},
			{Editor: "zoë", Revisions: []int64{12, 13}, Size: 25, SizeChange: &more, Undone: &Undo{By: 14, BackTo: 11}},
			{Editor: "bo", Revisions: []int64{14}, Size: 10, SizeChange: &less},
			{Editor: "zoë", Revisions: []int64{15}, Size: 25, SizeChange: &more, Undone: &Undo{By: 17, BackTo: 14}},
			{Editor: "bo", Revisions: []int64{17}, Size: 10, AfterGap: true},
		},
		Reversals: []Reversal{
			{Revision: 14, Editor: "bo", BackTo: 11, Reversed: []string{"zoë"}},
			{Revision: 15, Editor: "zoë", BackTo: 13, Reversed: []string{"bo"}},
			{Revision: 17, Editor: "bo", BackTo: 14, Reversed: []string{"zoë"}},
		},
		Disputes: []Dispute{{First: "bo", Second: "zoë", Reversals: 3}},
		Missing:  []int64{10, 16},
	}}
	got, err := d.Poll(noon.Add(time.Minute))
	d.Close() // The digests have to outlive the library's memory.
	if err != nil || !reflect.DeepEqual(got, want) {
		t.Fatalf("got %+v and %v, not %+v", got, err, want)
	}
}

func TestASaveIsRememberedForJustTheMemoryAfterItsDigest(t *testing.T) {
	drains := map[string]func(*Digester, time.Time) ([]Digest, error){"Poll": (*Digester).Poll, "Flush": (*Digester).Flush}
	for name, drain := range drains {
		for _, memory := range []time.Duration{0, 1500 * time.Microsecond, time.Hour, 400 * 24 * time.Hour} {
			t.Run(fmt.Sprint(name, " ", memory), func(t *testing.T) {
				d := open(t, time.Minute, memory)
				push(t, d, "Tea 1 0 ann 10 a", Accepted)
				digestedAt := noon.Add(5*time.Minute + 7*time.Microsecond)
				if got, err := drain(d, digestedAt); len(got) != 1 || err != nil {
					t.Fatalf("got %+v and %v", got, err)
				}

				// Only a new save makes old ones expire.
				last := digestedAt.Add(memory)
				pushAt(t, d, "Milk 2 0 bo 5 a", last, Accepted)
				pushAt(t, d, "Tea 1 0 ann 10 a", last, Replayed)
				pushAt(t, d, "Milk 3 2 bo 6 b", last.Add(time.Microsecond), Accepted)
				pushAt(t, d, "Tea 1 0 ann 10 a", last.Add(time.Microsecond), Accepted)
			})
		}
	}
}

func TestMemoryCountsFromTheTimeThatAFlushIsGiven(t *testing.T) {
	for earlier, want := range map[time.Duration]Arrival{25 * time.Hour: Accepted, 0: Replayed} {
		d := open(t, 10*time.Minute, 24*time.Hour)
		push(t, d, "Tea 1 0 Ann 10 a", Accepted)
		if got, err := d.Flush(noon.Add(-earlier)); len(got) != 1 || err != nil {
			t.Fatalf("got %+v and %v", got, err)
		}
		push(t, d, "Pluto 2 0 Cy 5 p", Accepted)
		push(t, d, "Tea 1 0 Ann 10 a", want)
	}
}

func TestTheBiggestNumbersReachGo(t *testing.T) {
	const most = math.MaxInt64
	d := open(t, time.Minute, time.Hour)
	push(t, d, fmt.Sprintf("Tea %d 0 ann %d a", most-2, most), Accepted)
	push(t, d, fmt.Sprintf("Tea %d %d vic 0 b", most-1, most-2), Accepted)
	push(t, d, fmt.Sprintf("Tea %d %d bo %d a", most, most-1, most), Accepted)

	more, less := int64(most), int64(-most)
	want := []Digest{{
		Page: "Tea",
		Runs: []Run{
			{Editor: "ann", Revisions: []int64{most - 2}, Size: most, SizeChange: &more},
			{Editor: "vic", Revisions: []int64{most - 1}, SizeChange: &less, Undone: &Undo{By: most, BackTo: most - 2}},
			{Editor: "bo", Revisions: []int64{most}, Size: most, SizeChange: &more},
		},
		Reversals: []Reversal{{Revision: most, Editor: "bo", BackTo: most - 2, Reversed: []string{"vic"}}},
	}}
	if got, err := d.Flush(noon); err != nil || !reflect.DeepEqual(got, want) {
		t.Fatalf("got %+v and %v, not %+v", got, err, want)
	}
}

// Each second brings a new page, which is digested at once and is forgotten an hour later.
func TestAnEndlessFeedFitsInBoundedMemory(t *testing.T) {
	d := open(t, 0, time.Hour)
	d.state.heap.limit = 16 << 20
	longTitle := strings.Repeat("x", 300)
	for r := 1; r <= 60_000; r++ {
		now := noon.Add(time.Duration(r) * time.Second)
		pushAt(t, d, fmt.Sprintf("%s%d %d 0 ann 5 a", longTitle, r, r), now, Accepted)
		if got, err := d.Poll(now); len(got) != 1 || err != nil {
			t.Fatalf("revision %d gave %+v and %v", r, got, err)
		}
	}
}

func TestRunningOutOfMemoryIsAnErrorFromThenOn(t *testing.T) {
	d := open(t, time.Minute, time.Hour)
	d.state.heap.limit = 1 << 20
	push(t, d, "Tea 1 0 ann 10 a", Accepted)
	_, hugeErr := d.Push(tabbed("Tea 2 1 ann 5 ")+strings.Repeat("b", 2<<20), noon)
	_, pushErr := d.Push(tabbed("Tea 3 2 ann 5 c"), noon)
	_, pollErr := d.Poll(noon)
	_, flushErr := d.Flush(noon)
	_, wantedErr := d.Wanted()
	_, onQuietErr := d.WantedOnQuiet(noon)
	_, wantsErr := d.Wants(Wanted{"Tea", 1})
	_, supplyErr := d.Supply(tabbed("Tea 3 2 ann 5 c"))
	for i, err := range []error{hugeErr, pushErr, pollErr, flushErr, wantedErr, onQuietErr, wantsErr, supplyErr} {
		if err == nil || !strings.HasPrefix(err.Error(), "the digester has stopped: ") {
			t.Errorf("call %d gave %v", i, err)
		}
	}
}

func TestBadInputLosesNothing(t *testing.T) {
	d := open(t, time.Minute, time.Hour)
	push(t, d, "Tea 1 0 ann 10 a", Accepted)
	for line, want := range map[string]string{
		"":                       "bad line: the line doesn't have six fields with tabs between them",
		"T\xff\t2\t1\tann\t5\tb": "bad line: the line isn't UTF-8",
		"Tea\t2\t1\tann\t\t":     "bad line: the size isn't a whole number from 0 to 2^63-1",
	} {
		if _, err := d.Push(line, noon); !errors.Is(err, ErrBadLine) || err.Error() != want {
			t.Errorf("%q gave %v", line, err)
		}
	}
	if _, err := d.Push(tabbed("Tea 2 1 ann 5 b"), noon.AddDate(20_000, 0, 0)); err == nil {
		t.Error("a time out of range was accepted")
	}
	if _, err := d.Poll(noon.AddDate(-30_000, 0, 0)); err == nil {
		t.Error("a time out of range was accepted")
	}
	if got, err := d.Flush(noon); err != nil || len(got) != 1 || len(got[0].Runs[0].Revisions) != 1 {
		t.Errorf("got %+v and %v", got, err)
	}
}

func TestATimeOutOfRangeChangesNothingAndErrClosedComesFirst(t *testing.T) {
	d, far := open(t, 10*time.Minute, 24*time.Hour), noon.AddDate(20_000, 0, 0)
	push(t, d, "Tea 2 1 Ann 10 a", Accepted)
	if _, err := d.WantedOnQuiet(far); err == nil {
		t.Error("WantedOnQuiet accepted a time out of range")
	}
	if _, err := d.Flush(far); err == nil {
		t.Error("Flush accepted a time out of range")
	}
	got, err := d.WantedOnQuiet(noon.Add(10 * time.Minute))
	if !slices.Equal(got, []Wanted{{"Tea", 1}}) || err != nil {
		t.Errorf("got %v and %v", got, err)
	}

	d.Close()
	if _, err := d.Flush(far); err != ErrClosed {
		t.Errorf("Flush gave %v", err)
	}
	if _, err := d.Wants(Wanted{"Tea", 0}); err != ErrClosed {
		t.Errorf("Wants gave %v", err)
	}
}

func TestMisuseIsAnError(t *testing.T) {
	if _, err := New(-time.Second, time.Hour); err == nil {
		t.Error("a negative quiet time was accepted")
	}
	if _, err := New(time.Hour, -time.Nanosecond); err == nil {
		t.Error("a negative memory was accepted")
	}
	d := open(t, time.Minute, time.Hour)
	d.Close()
	if _, err := d.Push(tabbed("Tea 1 0 ann 5 a"), noon); err != ErrClosed {
		t.Errorf("Push gave %v", err)
	}
	if _, err := d.Poll(noon); err != ErrClosed {
		t.Errorf("Poll gave %v", err)
	}
	if _, err := d.Wanted(); err != ErrClosed {
		t.Errorf("Wanted gave %v", err)
	}
	if _, err := d.WantedOnQuiet(noon); err != ErrClosed {
		t.Errorf("WantedOnQuiet gave %v", err)
	}
	if _, err := d.Wants(Wanted{"Tea", 1}); err != ErrClosed {
		t.Errorf("Wants gave %v", err)
	}
	if _, err := d.Supply(tabbed("Tea 1 0 ann 5 a")); err != ErrClosed {
		t.Errorf("Supply gave %v", err)
	}
}

func TestGoroutinesThatPushOneFeedGetEachRevisionOnce(t *testing.T) {
	const goroutines, revisions, pages = 4, 2000, 50
	d := open(t, 0, time.Hour)
	var received [goroutines][]Digest
	var group sync.WaitGroup
	for g := range goroutines {
		group.Add(1)
		go func() {
			defer group.Done()
			for r := 1; r <= revisions; r++ {
				_, pushErr := d.Push(fmt.Sprintf("p%d\t%d\t%d\tann\t5\tf%d", r%pages, r, max(r-pages, 0), r%3), noon)
				digests, pollErr := d.Poll(noon)
				if err := errors.Join(pushErr, pollErr); err != nil {
					t.Error(err)
				}
				received[g] = append(received[g], digests...)
			}
		}()
	}
	group.Wait()

	c := tally{t, d, make([]int, revisions)}
	c.count(slices.Concat(received[:]...), nil)
	c.checkEachOnce()
}

func TestClosingWhileOthersCallGivesThemErrClosed(t *testing.T) {
	const goroutines = 4
	d := open(t, 0, time.Hour)
	started, stopped := make(chan bool, goroutines), make(chan error, goroutines)
	for g := range goroutines {
		go func() {
			started <- true
			var err error
			for r := 1; err == nil && r < 10_000_000; r++ {
				if _, err = d.Push(fmt.Sprintf("p%d-%d\t1\t0\tann\t5\ta", g, r), noon); err == nil {
					_, err = d.Flush(noon)
				}
			}
			stopped <- err
		}()
	}
	for range goroutines {
		<-started
	}
	d.Close()
	for range goroutines {
		if err := <-stopped; err != ErrClosed {
			t.Errorf("got %v", err)
		}
	}
}
