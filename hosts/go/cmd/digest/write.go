package main

import (
	"bufio"
	"fmt"
	"io"

	"digester"
)

// write quotes titles and names, since anyone can choose them and they may hold control characters.
func write(out io.Writer, digests []digester.Digest, showMissing bool) error {
	w := bufio.NewWriter(out)
	for _, digest := range digests {
		fmt.Fprintf(w, "%q\n", digest.Page)
		for _, run := range digest.Runs {
			writeRun(w, run)
		}
		for _, r := range digest.Reversals {
			fmt.Fprintf(w, "  reversal  %q reversed %q in %d, back to %d\n", r.Editor, r.Reversed, r.Revision, r.BackTo)
		}
		for _, d := range digest.Disputes {
			fmt.Fprintf(w, "  dispute   %q and %q reversed each other %d times\n", d.First, d.Second, d.Reversals)
		}
		if showMissing && len(digest.Missing) > 0 {
			fmt.Fprintf(w, "  missing   %d\n", digest.Missing)
		}
	}
	return w.Flush()
}

func writeRun(w io.Writer, run digester.Run) {
	if run.AfterGap {
		fmt.Fprintln(w, "  (a revision is missing here)")
	}
	size := fmt.Sprintf("size %d", run.Size)
	if run.SizeChange != nil {
		size += fmt.Sprintf(" (%+d)", *run.SizeChange)
	}
	if run.Undone == nil {
		fmt.Fprintf(w, "  survived  %q %d, %s\n", run.Editor, run.Revisions, size)
	} else {
		fmt.Fprintf(w, "  undone    %q %d, %s, by %d\n", run.Editor, run.Revisions, size, run.Undone.By)
	}
}
