// Package digester condenses an encyclopedia's edit feed into a digest for each episode on a page.
//
// The rules are all in the Stet library. This package only carries values to it and back.
package digester

// #cgo LDFLAGS: ${SRCDIR}/lib/libdigester.a
// #include <stdlib.h>
// #include "lib/digester.h"
//
// typedef struct {
//   digester_Heap heap;
//   digester_Digester handle;
//   digester_DigestOrNone next;
//   digester_WantedList wanted;
// } state;
import "C"

import (
	_ "embed"
	"errors"
	"fmt"
	"runtime"
	"sync"
	"time"
	"unicode/utf8"
	"unsafe"
)

// Go's build cache doesn't look at an archive in LDFLAGS, so this makes it notice a new library.
//
//go:embed lib/libdigester.a
var _ string

var (
	// ErrBadLine is wrapped by the error for a line that can't be read. The Digester carries on.
	ErrBadLine = errors.New("bad line")
	// ErrClosed is the error for a call after Close.
	ErrClosed = errors.New("the digester is closed")
)

// Arrival says what became of a line.
type Arrival int

const (
	// Accepted means that a pushed revision is new, and will be in its page's next digest.
	Accepted Arrival = iota + 1
	// Replayed means that the same line came before.
	Replayed
	// Conflicting means that the revision came before with other fields. The first line stands.
	Conflicting
	// Taken means that a supplied revision is now a background save.
	Taken
	// Unneeded means that a supplied revision isn't wanted, and no higher one is waiting on its page.
	Unneeded
)

var arrivals = [...]Arrival{
	C.digester_Arrival_accepted:    Accepted,
	C.digester_Arrival_replayed:    Replayed,
	C.digester_Arrival_conflicting: Conflicting,
	C.digester_Arrival_taken:       Taken,
	C.digester_Arrival_unneeded:    Unneeded,
}

// A Digester follows one feed. Any number of goroutines may use it at once.
//
// It measures the time between two calls as time.Time.Sub does, so if their times come straight from
// time.Now, setting the system's clock makes no difference.
type Digester struct {
	mutex sync.Mutex
	state *C.state // This is in C's memory, since the library keeps pointers to its heap.

	last time.Time     // The time of the last call.
	step time.Duration // How far the system's clock has been set ahead since the first call.
}

// New returns a Digester, which has to be closed. A page is quiet once no new save has arrived for
// quiet. A save is remembered for at least memory after its digest, so that a replay of it, or a
// return to its content, is recognized.
func New(quiet, memory time.Duration) (*Digester, error) {
	if quiet < 0 || memory < 0 {
		return nil, errors.New("quiet and memory can't be negative")
	}
	d := &Digester{state: (*C.state)(C.calloc(1, C.sizeof_state))}
	if d.state == nil {
		return nil, errors.New("out of memory")
	}
	err := call(func() C.digester_TryStatus {
		return C.digester_try_Digester_new(&d.state.heap, duration(quiet), duration(memory), &d.state.handle)
	})
	if err != nil {
		d.Close()
		return nil, err
	}
	return d, nil
}

// Push takes one line, which arrived at now. It has a page, revision, parent revision, editor, size
// and fingerprint, with tabs between them. An empty fingerprint means that the save's content is hidden.
// A revision that was only supplied is still new.
func (d *Digester) Push(line string, now time.Time) (Arrival, error) {
	return withStateAt(d, now, func(s *C.state, at C.digester_Moment) (Arrival, error) {
		return send(line, func(bytes C.digester_Bytes, result *C.digester_ArrivalOrBadLine) C.digester_TryStatus {
			return C.digester_try_Digester_push(&s.heap, &s.handle, bytes, at, result)
		})
	})
}

// Supply takes a line that the caller looked up, in the form that Push takes. If it's Taken, it becomes
// a background save, which digests compare with but put in no run. Otherwise nothing changes.
func (d *Digester) Supply(line string) (Arrival, error) {
	return withState(d, func(s *C.state) (Arrival, error) {
		return send(line, func(bytes C.digester_Bytes, result *C.digester_ArrivalOrBadLine) C.digester_TryStatus {
			return C.digester_try_Digester_supply(&s.heap, &s.handle, bytes, result)
		})
	})
}

// send passes a line to the library, and says what became of it.
func send(line string, try func(C.digester_Bytes, *C.digester_ArrivalOrBadLine) C.digester_TryStatus) (Arrival, error) {
	bytes := C.digester_Bytes{data: (*C.uint8_t)(unsafe.StringData(line)), size: C.size_t(len(line))}
	var result C.digester_ArrivalOrBadLine
	err := call(func() C.digester_TryStatus { return try(bytes, &result) })
	if err != nil {
		return 0, err
	}
	code := result.anon0[0] // Both members of the union are one byte.
	if result.kind == C.digester_ArrivalOrBadLine_failed {
		reason := C.digester_explain(C.digester_BadLine(code))
		return 0, fmt.Errorf("%w: %s", ErrBadLine, C.GoStringN(reason.data, C.int(reason.size)))
	}
	return arrivals[code], nil
}

// A Wanted revision isn't known on its page, and is the parent of a waiting save. If the page remembers
// a pushed save with a lower number, it may also be the parent of a save Taken since the last digest.
type Wanted struct {
	Page     string
	Revision int64
}

// Wanted lists each wanted revision once, and changes nothing. Pages are in the order that Flush
// would digest them, and a page's revisions are lowest first.
func (d *Digester) Wanted() ([]Wanted, error) {
	return withState(d, func(s *C.state) ([]Wanted, error) {
		return list(s, func() C.digester_TryStatus { return C.digester_try_Digester_wanted(&s.heap, &s.handle, &s.wanted) })
	})
}

// WantedOnQuiet is like Wanted, for just the pages that Poll would digest at now. The others don't
// slow it down.
func (d *Digester) WantedOnQuiet(now time.Time) ([]Wanted, error) {
	return withStateAt(d, now, func(s *C.state, at C.digester_Moment) ([]Wanted, error) {
		return list(s, func() C.digester_TryStatus {
			return C.digester_try_Digester_wanted_on_quiet_at(&s.heap, &s.handle, at, &s.wanted)
		})
	})
}

// Wants says whether Wanted would list w, without going over any other revision.
func (d *Digester) Wants(w Wanted) (bool, error) {
	return withState(d, func(s *C.state) (bool, error) {
		if w.Revision < 1 || !utf8.ValidString(w.Page) {
			return false, nil // No line can name it, and the library would stop at it.
		}

		title := C.digester_Str{data: (*C.char)(unsafe.Pointer(unsafe.StringData(w.Page))), size: C.size_t(len(w.Page))}
		var wants C.bool
		err := call(func() C.digester_TryStatus {
			return C.digester_try_Digester_wants(&s.heap, &s.handle, title, C.int64_t(w.Revision), &wants)
		})
		return bool(wants), err
	})
}

// list makes a call that fills s.wanted, and moves what it gave into Go's memory.
func list(s *C.state, try func() C.digester_TryStatus) ([]Wanted, error) {
	if err := call(try); err != nil {
		return nil, err
	}
	wanted := goSlice(&s.wanted.data, s.wanted.size, func(w *C.digester_Wanted) Wanted {
		return Wanted{Page: goString(&w.page), Revision: int64(w.revision)}
	})
	return wanted, call(func() C.digester_TryStatus { return C.digester_try_drop_WantedList(&s.heap, &s.wanted) })
}

// Poll returns a digest for each page that's quiet at now, longest quiet first.
func (d *Digester) Poll(now time.Time) ([]Digest, error) {
	return d.drain(now, func(s *C.state, at C.digester_Moment) C.digester_TryStatus {
		return C.digester_try_Digester_next_quiet(&s.heap, &s.handle, at, &s.next)
	})
}

// Flush returns a digest for each page that has saves waiting, whether or not it's quiet.
func (d *Digester) Flush(now time.Time) ([]Digest, error) {
	return d.drain(now, func(s *C.state, at C.digester_Moment) C.digester_TryStatus {
		return C.digester_try_Digester_next_waiting(&s.heap, &s.handle, at, &s.next)
	})
}

// Close frees the Digester. Call Flush first, or the saves that are waiting are in no digest.
func (d *Digester) Close() {
	d.mutex.Lock()
	defer d.mutex.Unlock()
	if d.state != nil {
		C.digester_free_heap(&d.state.heap)
		C.free(unsafe.Pointer(d.state))
		d.state = nil
	}
}

// drain calls next until it gives no digest. On an error it still returns the digests so far, since
// they won't be made again.
func (d *Digester) drain(now time.Time, next func(*C.state, C.digester_Moment) C.digester_TryStatus) ([]Digest, error) {
	return withStateAt(d, now, func(s *C.state, at C.digester_Moment) ([]Digest, error) {
		var digests []Digest
		for {
			err := call(func() C.digester_TryStatus { return next(s, at) })
			if err != nil || !s.next.is_some {
				return digests, err
			}
			digests = append(digests, goDigest(&s.next.value))
			err = call(func() C.digester_TryStatus { return C.digester_try_drop_DigestOrNone(&s.heap, &s.next) })
			if err != nil {
				return digests, err
			}
		}
	})
}

// withState holds the mutex while it calls use, unless d is closed.
func withState[T any](d *Digester, use func(*C.state) (T, error)) (T, error) {
	d.mutex.Lock()
	defer d.mutex.Unlock()
	if d.state == nil {
		var none T
		return none, ErrClosed
	}
	return use(d.state)
}

// withStateAt is withState for a call that takes a time.
func withStateAt[T any](d *Digester, now time.Time, use func(*C.state, C.digester_Moment) (T, error)) (T, error) {
	return withState(d, func(s *C.state) (T, error) {
		at, err := d.moment(now)
		if err != nil {
			var none T
			return none, err
		}
		return use(s, at)
	})
}

// call reports a call that the library stopped, as it does when memory runs out. That loses the
// Digester's state, so its later calls fail too.
func call(try func() C.digester_TryStatus) error {
	// The reason for a stop belongs to the thread.
	runtime.LockOSThread()
	defer runtime.UnlockOSThread()
	if try() != C.digester_RETURNED {
		return fmt.Errorf("the digester has stopped: %s", C.GoString(C.digester_stopped()))
	}
	return nil
}

// moment gives the time by a clock that's never set. It refuses a time that's out of the library's
// range, which would otherwise stop the call. The mutex has to be held.
func (d *Digester) moment(t time.Time) (C.digester_Moment, error) {
	const mostSeconds = (1 << 59) / 1_000_000
	step := d.step + (t.Round(0).Sub(d.last) - t.Sub(d.last)) // Round drops the monotonic reading.
	steady := t.Add(-step)
	if seconds := steady.Unix(); seconds <= -mostSeconds || seconds >= mostSeconds {
		return 0, fmt.Errorf("%v is more than 18,000 years from 1970", t)
	}
	d.last, d.step = t, step
	return C.digester_Moment(steady.UnixMicro()), nil
}

func duration(d time.Duration) C.digester_Duration { return C.digester_Duration(d.Microseconds()) }
