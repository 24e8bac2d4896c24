package digester

import (
	"testing"
	"time"
	"unsafe"
)

// stepped returns what time.Now would have given, had the system's clock been set ahead by step.
// Package time has no way to make one, so this adds to the seconds in a Time's first word.
func stepped(t *testing.T, now time.Time, step time.Duration) time.Time {
	t.Helper()
	moved := now
	*(*int64)(unsafe.Pointer(&moved)) += int64(step/time.Second) << 30
	if moved.Sub(now) != 0 || moved.Round(0).Sub(now) != step {
		t.Fatal("time.Time's layout has changed")
	}
	return moved
}

func TestSettingTheClockAheadForgetsNothing(t *testing.T) {
	d, now := open(t, time.Minute), time.Now()
	pushAt(t, d, "Tea 1 0 ann 10 a", now, Accepted)
	if got, err := d.Flush(now); len(got) != 1 || err != nil {
		t.Fatalf("got %+v and %v", got, err)
	}
	now = stepped(t, now.Add(time.Second), 2*time.Hour)
	pushAt(t, d, "Milk 2 0 bo 5 a", now, Accepted)
	pushAt(t, d, "Tea 1 0 ann 10 a", now, Replayed)
}
