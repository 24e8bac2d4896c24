package main

import (
	"bufio"
	"context"
	"errors"
	"fmt"
	"io"
	"os"
	"os/exec"
	"strings"
	"testing"
	"testing/iotest"
	"time"
)

func digestAll(feed io.Reader) (out, log string, err error) {
	var printed, logged strings.Builder
	err = follow(context.Background(), time.Hour, time.Hour, nil, feed, &printed, &logged)
	return printed.String(), logged.String(), err
}

func TestTheSampleFeed(t *testing.T) {
	feed, feedErr := os.ReadFile("testdata/feed.tsv")
	want, wantErr := os.ReadFile("testdata/digests.txt")
	out, log, err := digestAll(strings.NewReader(string(feed)))
	if err := errors.Join(feedErr, wantErr, err); err != nil || out != string(want) || log != "" {
		t.Fatalf("got %v, %q and:\n%s", err, log, out)
	}
}

func TestBadLinesAreReportedAndPassed(t *testing.T) {
	out, log, err := digestAll(strings.NewReader("junk\nT\x1b\t1\t0\tann\t5\ta\nT\x1b\t1\t0\tbo\t5\ta\n"))
	wantLog := "line 1: bad line: the line doesn't have six fields with tabs between them\n" +
		"line 3: an earlier line for this revision differs, and stands\n"
	if err != nil || out != "\"T\\x1b\"\n  survived  \"ann\" [1], size 5 (+5)\n" || log != wantLog {
		t.Fatalf("got %v, %q and %q", err, log, out)
	}
}

func TestABrokenFeedIsFlushedWithoutItsCutLine(t *testing.T) {
	broken := errors.New("connection reset")
	feed := strings.NewReader("Tea\t1\t0\tann\t5\tabc\nTea\t2\t1\tann\t5\tab")
	out, _, err := digestAll(io.MultiReader(feed, iotest.ErrReader(broken)))
	if !errors.Is(err, broken) || out != "\"Tea\"\n  survived  \"ann\" [1], size 5 (+5)\n" {
		t.Fatalf("got %v and %q", err, out)
	}
}

func TestAQuietPageIsPrintedWhileTheFeedIsOpen(t *testing.T) {
	feed, toFeed := io.Pipe()
	defer toFeed.Close()
	printed, out := io.Pipe()
	go func() { out.CloseWithError(follow(context.Background(), 0, time.Hour, nil, feed, out, io.Discard)) }()
	io.WriteString(toFeed, "Tea\t1\t0\tann\t5\ta\n")
	if title, err := bufio.NewReader(printed).ReadString('\n'); title != "\"Tea\"\n" {
		t.Fatalf("got %q and %v", title, err)
	}
}

// With this variable set, the test program is the command.
const asCommand = "DIGEST_TEST_AS_COMMAND"

func TestMain(m *testing.M) {
	if os.Getenv(asCommand) != "" {
		main()
		return
	}
	m.Run()
}

func TestTheFlagsSetTheQuietTimeAndTheMemory(t *testing.T) {
	for memory, want := range map[string]int{"1h": 0, "0s": 1} {
		ctx, cancel := context.WithTimeout(context.Background(), time.Minute)
		defer cancel()
		command := exec.CommandContext(ctx, os.Args[0], "-quiet", "0s", "-memory", memory)
		command.Env = append(os.Environ(), asCommand+"=1")
		toFeed, feedErr := command.StdinPipe()
		out, outErr := command.StdoutPipe()
		if err := errors.Join(feedErr, outErr, command.Start()); err != nil {
			t.Fatal(err)
		}

		// Tea is replayed once it has been digested, and another page's save has let it expire.
		printed := bufio.NewReader(out)
		io.WriteString(toFeed, "Tea\t1\t0\tann\t5\ta\n")
		title, titleErr := printed.ReadString('\n')
		time.Sleep(time.Millisecond)
		io.WriteString(toFeed, "Milk\t2\t0\tbo\t5\ta\nTea\t1\t0\tann\t5\ta\n")
		toFeed.Close()
		rest, restErr := io.ReadAll(printed)
		err := errors.Join(titleErr, restErr, command.Wait())
		if err != nil || title != "\"Tea\"\n" || strings.Count(string(rest), title) != want {
			t.Errorf("a memory of %s gave %v and:\n%s%s", memory, err, title, rest)
		}
	}
}

// An interrupter interrupts as soon as something is logged to it.
type interrupter context.CancelFunc

func (interrupt interrupter) Write(text []byte) (int, error) {
	interrupt()
	return len(text), nil
}

func TestAnInterruptFlushes(t *testing.T) {
	feed, toFeed := io.Pipe()
	defer toFeed.Close()
	go io.WriteString(toFeed, "Tea\t1\t0\tann\t5\ta\njunk\n")
	ctx, interrupt := context.WithCancel(context.Background())
	defer interrupt()
	var out strings.Builder
	err := follow(ctx, time.Hour, time.Hour, nil, feed, &out, interrupter(interrupt))
	if err != nil || out.String() != "\"Tea\"\n  survived  \"ann\" [1], size 5 (+5)\n" {
		t.Fatalf("got %v and %q", err, out.String())
	}
}

// checkInterrupt sends lines that are all taken in one read, and interrupts after the first few.
func checkInterrupt(t *testing.T, before, after int) {
	t.Helper()
	var lines []string
	for page := range before + after {
		lines = append(lines, fmt.Sprintf("%d\t1\t0\tann\t5\ta\n", page))
	}
	feed, toFeed := io.Pipe()
	defer toFeed.Close()
	go io.WriteString(toFeed, strings.Join(lines[:before], "")+"junk\n"+strings.Join(lines[before:], ""))
	ctx, interrupt := context.WithCancel(context.Background())
	defer interrupt()
	var out strings.Builder
	err := follow(ctx, time.Hour, time.Hour, nil, feed, &out, interrupter(interrupt))
	if got := strings.Count(out.String(), "survived"); got != len(lines) || err != nil {
		t.Fatalf("an interrupt after %d of %d saves gave %v, and digested %d", before, len(lines), err, got)
	}
}

func TestAnInterruptDigestsTheBacklog(t *testing.T) {
	checkInterrupt(t, 0, 200)
}

func TestEachLineThatWasReadIsDigestedWhereverTheInterruptFalls(t *testing.T) {
	for before := 0; before <= 100; before += 25 {
		for after := range 130 {
			checkInterrupt(t, before, after)
		}
	}
}
