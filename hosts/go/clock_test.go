package digester

import (
	"errors"
	"math/rand"
	"reflect"
	"testing"
	"time"
	"unsafe"
)

// stepped returns what time.Now would have given, had the system's clock been set ahead by step.
// Package time has no way to make one, so this adds to the seconds in a Time's first word.
func stepped(t *testing.T, now time.Time, step time.Duration) time.Time {
	t.Helper()
	moved := now
	*(*int64)(unsafe.Pointer(&moved)) += int64(step/time.Second) << 30
	if moved.Sub(now) != 0 || moved.Round(0).Sub(now) != step {
		t.Fatal("time.Time's layout has changed")
	}
	return moved
}

func TestSettingTheClockAheadForgetsNothing(t *testing.T) {
	d, now := open(t, time.Minute, time.Hour), time.Now()
	pushAt(t, d, "Tea 1 0 ann 10 a", now, Accepted)
	if got, err := d.Flush(now); len(got) != 1 || err != nil {
		t.Fatalf("got %+v and %v", got, err)
	}
	now = stepped(t, now.Add(time.Second), 2*time.Hour)
	pushAt(t, d, "Milk 2 0 bo 5 a", now, Accepted)
	pushAt(t, d, "Tea 1 0 ann 10 a", now, Replayed)
}

// compareClocks fails if passing each time through the clock changes any answer. The times are whole
// minutes apart, so none is within rounding of the quiet time or the memory.
func compareClocks(t *testing.T, clock func(time.Time, *rand.Rand) time.Time) {
	const quiet, memory = 150 * time.Second, 630 * time.Second
	plain, other := open(t, quiet, memory), open(t, quiet, memory)
	random, now := rand.New(rand.NewSource(1)), time.Now()
	for i := range 5000 {
		now = now.Add(time.Duration(random.Intn(3)) * time.Minute)
		r, kind := 4+i/4+random.Intn(8), random.Intn(20)
		call := func(d *Digester, at time.Time) (any, error) {
			switch {
			case kind == 0:
				return d.Flush(at)
			case kind < 8:
				return d.Poll(at)
			default:
				return d.Push(madeUpLine(r%3, r, r-3, r%2, r%4), at)
			}
		}
		want, wantErr := call(plain, now)
		got, gotErr := call(other, clock(now, random))
		if err := errors.Join(wantErr, gotErr); err != nil || !reflect.DeepEqual(got, want) {
			t.Fatalf("call %d gave %+v and %v, not %+v", i, got, err, want)
		}
	}
}

func TestSettingTheClockChangesNoAnswer(t *testing.T) {
	compareClocks(t, func(now time.Time, random *rand.Rand) time.Time {
		return stepped(t, now, time.Duration(random.Intn(7200)-3600)*time.Second)
	})
}

func TestTimesWithAndWithoutAMonotonicClockCanBeMixed(t *testing.T) {
	compareClocks(t, func(now time.Time, random *rand.Rand) time.Time {
		now = stepped(t, now, time.Hour)
		if random.Intn(2) == 0 {
			return now.Round(0)
		}
		return now
	})
}
