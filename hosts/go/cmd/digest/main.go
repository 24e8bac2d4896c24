// Digest reads an edit feed from standard input, and prints each page's digest when it goes quiet.
// When the feed ends, or at an interrupt, it prints the digests of the pages that are left.
package main

import (
	"bufio"
	"context"
	"errors"
	"flag"
	"fmt"
	"io"
	"os"
	"os/signal"
	"strings"
	"syscall"
	"time"

	"digester"
)

func main() {
	quiet := flag.Duration("quiet", 10*time.Minute, "how long a page goes without a save before its digest")
	memory := flag.Duration("memory", 24*time.Hour, "how long a save is remembered after its digest")
	var historyPath *string
	flag.Func("history", "a `FILE` of feed lines, in which wanted revisions are looked up", func(path string) error {
		historyPath = &path
		return nil
	})
	flag.Parse()
	if flag.NArg() > 0 {
		fmt.Fprintln(os.Stderr, "digest: it takes no arguments, and reads the feed from standard input")
		os.Exit(2)
	}

	var past history
	if historyPath != nil {
		var err error
		past, err = readHistory(*historyPath, os.Stderr)
		exitOn(err)
	}

	ctx, stop := signal.NotifyContext(context.Background(), os.Interrupt, syscall.SIGTERM)
	defer stop()
	exitOn(follow(ctx, *quiet, *memory, past, os.Stdin, os.Stdout, os.Stderr))
}

func exitOn(err error) {
	if err != nil {
		fmt.Fprintln(os.Stderr, "digest:", err)
		os.Exit(1)
	}
}

// follow carries on past a line that's bad or conflicting, and reports it to log.
func follow(ctx context.Context, quiet, memory time.Duration, past history, feed io.Reader, out, log io.Writer) error {
	d, err := digester.New(quiet, memory)
	if err != nil {
		return err
	}
	defer d.Close()

	// Lines are pushed from this goroutine, so that none can slip in after the last flush.
	lines := make(chan string, 64)
	var readErr error
	go func() {
		readErr = readLines(interruptible{ctx, feed}, lines)
		close(lines)
	}()

	// The pause counts from the end of a poll, or slow lookups could leave no time to read the feed.
	const pause = 100 * time.Millisecond
	timer := time.NewTimer(pause)
	defer timer.Stop()

	emit := func(digests []digester.Digest, err error) error {
		return errors.Join(err, write(out, digests, past != nil))
	}
	for number := 0; ; {
		select {
		case line, ok := <-lines:
			if !ok && readErr == errInterrupted {
				return emit(past.flush(d, time.Now()))
			} else if !ok {
				return errors.Join(readErr, emit(past.flush(d, time.Now())))
			}
			number++
			if err := checkEnding(line); err != nil {
				fmt.Fprintf(log, "line %d: %v\n", number, err)
				continue
			}
			arrival, err := d.Push(line, time.Now())
			if errors.Is(err, digester.ErrBadLine) {
				fmt.Fprintf(log, "line %d: %v\n", number, err)
			} else if err != nil {
				return err
			} else if arrival == digester.Conflicting {
				fmt.Fprintf(log, "line %d: an earlier line for this revision differs, and stands\n", number)
			}
		case <-timer.C:
			if err := emit(past.poll(d, time.Now())); err != nil {
				return err
			}
			timer.Reset(pause)
		}
	}
}

var errInterrupted = errors.New("interrupted")

// An interruptible feed ends at an interrupt, so the lines that were read before it are all pushed.
type interruptible struct {
	ctx  context.Context
	feed io.Reader
}

func (r interruptible) Read(p []byte) (int, error) {
	if r.ctx.Err() != nil {
		return 0, errInterrupted
	}

	// The feed's own Read can't be canceled, so it may outlive this call, and mustn't be given p.
	var size int
	buffer, done := make([]byte, len(p)), make(chan error, 1)
	go func() {
		var err error
		size, err = r.feed.Read(buffer)
		done <- err
	}()
	select {
	case err := <-done:
		return copy(p, buffer[:size]), err
	case <-r.ctx.Done():
		return 0, errInterrupted
	}
}

func readLines(feed io.Reader, lines chan<- string) error {
	reader := bufio.NewReader(feed)
	for {
		line, err := reader.ReadString('\n')
		if line != "" && err != errInterrupted {
			lines <- line
		}
		if err == io.EOF {
			return nil
		} else if err != nil {
			return err
		}
	}
}

// checkEnding refuses a line that may have been cut, since half a fingerprint passes for a whole one.
func checkEnding(line string) error {
	if !strings.HasSuffix(line, "\n") {
		return fmt.Errorf("%w: the line has no ending", digester.ErrBadLine)
	}
	return nil
}

// write quotes titles and names, since anyone can choose them and they may hold control characters.
func write(out io.Writer, digests []digester.Digest, showMissing bool) error {
	w := bufio.NewWriter(out)
	for _, digest := range digests {
		fmt.Fprintf(w, "%q\n", digest.Page)
		for _, run := range digest.Runs {
			writeRun(w, run)
		}
		for _, r := range digest.Reversals {
			fmt.Fprintf(w, "  reversal  %q reversed %q in %d, back to %d\n", r.Editor, r.Reversed, r.Revision, r.BackTo)
		}
		for _, d := range digest.Disputes {
			fmt.Fprintf(w, "  dispute   %q and %q reversed each other %d times\n", d.First, d.Second, d.Reversals)
		}
		if showMissing && len(digest.Missing) > 0 {
			fmt.Fprintf(w, "  missing   %d\n", digest.Missing)
		}
	}
	return w.Flush()
}

func writeRun(w io.Writer, run digester.Run) {
	if run.AfterGap {
		fmt.Fprintln(w, "  (a revision is missing here)")
	}
	size := fmt.Sprintf("size %d", run.Size)
	if run.SizeChange != nil {
		size += fmt.Sprintf(" (%+d)", *run.SizeChange)
	}
	if run.Undone == nil {
		fmt.Fprintf(w, "  survived  %q %d, %s\n", run.Editor, run.Revisions, size)
	} else {
		fmt.Fprintf(w, "  undone    %q %d, %s, by %d\n", run.Editor, run.Revisions, size, run.Undone.By)
	}
}
