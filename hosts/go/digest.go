package digester

// #include "lib/digester.h"
//
// // The header also defines this type's name as a macro, which cgo takes for a second type.
// #undef digester_Text
import "C"

import (
	"strings"
	"unsafe"
)

// A Digest says what happened on one page in one episode. Its lists are oldest first.
type Digest struct {
	Page      string
	Runs      []Run      // Each of the episode's revisions is in one of them.
	Reversals []Reversal // Those that the episode's saves made.
	Disputes  []Dispute  // Those that the episode's reversals began or carried on.
	Missing   []int64    // The revisions that were still wanted, lowest first. The verdicts were made without them.
}

// A Run is consecutive saves by one editor, which all survived or were all undone together.
type Run struct {
	Editor     string
	Revisions  []int64
	Size       int64  // The page's size after the last of them.
	SizeChange *int64 // This is nil if the parent of the first isn't known.
	AfterGap   bool   // An earlier save of the page is known, but the parent of the first isn't.
	Undone     *Undo  // This is nil if the run survived.
}

// An Undo says that the revision By brought back the content of the revision BackTo.
type Undo struct{ By, BackTo int64 }

// A Reversal is a save that brought back the content of the revision BackTo.
type Reversal struct {
	Revision int64
	Editor   string
	BackTo   int64

	// The editors whose changes it removed, who may include its own. A change doesn't count if it has
	// the same fingerprint as an earlier one of those.
	Reversed []string
}

// A Dispute is two editors who kept reversing each other.
type Dispute struct {
	First, Second string
	Reversals     int // The number of times that either reversed the other, in any remembered episode.
}

func goDigest(d *C.digester_Digest) Digest {
	return Digest{
		Page:      goString(&d.page),
		Runs:      goSlice(&d.runs.data, d.runs.size, goRun),
		Reversals: goSlice(&d.reversals.data, d.reversals.size, goReversal),
		Disputes:  goSlice(&d.disputes.data, d.disputes.size, goDispute),
		Missing:   goSlice(&d.missing.data, d.missing.size, goRevision),
	}
}

func goRun(r *C.digester_Run) Run {
	run := Run{
		Editor:    goString(&r.editor),
		Revisions: goSlice(&r.revisions.data, r.revisions.size, goRevision),
		Size:      int64(r.size),
		AfterGap:  bool(r.is_after_gap),
	}
	if r.size_change.is_some {
		change := int64(r.size_change.value)
		run.SizeChange = &change
	}
	if r.undone.is_some {
		run.Undone = &Undo{By: int64(r.undone.value.by), BackTo: int64(r.undone.value.back_to)}
	}
	return run
}

func goReversal(r *C.digester_Reversal) Reversal {
	return Reversal{
		Revision: int64(r.revision),
		Editor:   goString(&r.editor),
		BackTo:   int64(r.back_to),
		Reversed: goSlice(&r.reversed.data, r.reversed.size, goString),
	}
}

func goDispute(d *C.digester_Dispute) Dispute {
	return Dispute{First: goString(&d.first), Second: goString(&d.second), Reversals: int(d.reversals)}
}

func goRevision(n *C.int64_t) int64 { return int64(*n) }

func goString(text *C.digester_Text) string {
	return strings.Clone(unsafe.String((*byte)(unsafe.Pointer(text.data)), text.size))
}

// goSlice doesn't load an empty list's pointer, since Go's runtime may stop at one that's invalid.
func goSlice[From, To any](data **From, size C.size_t, convert func(*From) To) []To {
	if size == 0 {
		return nil
	}
	items := unsafe.Slice(*data, size)
	converted := make([]To, size)
	for i := range items {
		converted[i] = convert(&items[i])
	}
	return converted
}
