package main

import (
	"bufio"
	"context"
	"errors"
	"fmt"
	"io"
	"os"
	"strings"
	"testing"
	"testing/iotest"
	"time"
)

func TestTheSampleFeed(t *testing.T) {
	feed, feedErr := os.ReadFile("testdata/feed.tsv")
	want, wantErr := os.ReadFile("testdata/digests.txt")
	out, log, err := digestAll(strings.NewReader(string(feed)))
	if err := errors.Join(feedErr, wantErr, err); err != nil || out != string(want) || log != "" {
		t.Fatalf("got %v, %q and:\n%s", err, log, out)
	}
}

func TestARenamedPageIsANewPage(t *testing.T) {
	const want = `"Chai"
  survived  "Ann" [1], size 10 (+10)
  survived  "Vic" [2], size 99 (+89)
"Tea"
  survived  "Bo" [3], size 10
`
	checkCommand(t, outcome{out: want}, "Chai 1 0 Ann 10 a\nChai 2 1 Vic 99 b\nTea 3 2 Bo 10 a\n")
}

func TestAnArgumentIsRefused(t *testing.T) {
	want := outcome{log: "digest: it takes no arguments, and reads the feed from standard input\n", status: 2}
	checkCommand(t, want, "Tea 1 0 Ann 10 a\n", "feed.tsv")
}

func TestANegativeQuietTimeIsRefused(t *testing.T) {
	want := outcome{log: "digest: quiet and memory can't be negative\n", status: 1}
	checkCommand(t, want, "Tea 1 0 Ann 10 a\n", "-quiet", "-1s")
}

func TestBadLinesAreReportedAndPassed(t *testing.T) {
	out, log, err := digestAll(feedOf("junk\nT\x1b 1 0 ann 5 a\nT\x1b 1 0 bo 5 a\n"))
	wantLog := "line 1: bad line: the line doesn't have six fields with tabs between them\n" +
		"line 3: an earlier line for this revision differs, and stands\n"
	if err != nil || out != "\"T\\x1b\"\n  survived  \"ann\" [1], size 5 (+5)\n" || log != wantLog {
		t.Fatalf("got %v, %q and %q", err, log, out)
	}
}

func TestABrokenFeedIsFlushedWithoutItsCutLine(t *testing.T) {
	broken := errors.New("connection reset")
	feed := feedOf("Tea 1 0 ann 5 abc\nTea 2 1 ann 5 ab")
	out, _, err := digestAll(io.MultiReader(feed, iotest.ErrReader(broken)))
	if !errors.Is(err, broken) || out != "\"Tea\"\n  survived  \"ann\" [1], size 5 (+5)\n" {
		t.Fatalf("got %v and %q", err, out)
	}
}

func TestAQuietPageIsPrintedWhileTheFeedIsOpen(t *testing.T) {
	printed := followOpenFeed(t, nil, "Tea 1 0 ann 5 a\n")
	if title, err := bufio.NewReader(printed).ReadString('\n'); title != "\"Tea\"\n" {
		t.Fatalf("got %q and %v", title, err)
	}
}

func TestTheFlagsSetTheQuietTimeAndTheMemory(t *testing.T) {
	for memory, want := range map[string]int{"1h": 0, "0s": 1} {
		command := newCommand(t, time.Minute, "-quiet", "0s", "-memory", memory)
		toFeed, feedErr := command.StdinPipe()
		out, outErr := command.StdoutPipe()
		if err := errors.Join(feedErr, outErr, command.Start()); err != nil {
			t.Fatal(err)
		}

		// Tea is replayed once it has been digested, and another page's save has let it expire.
		printed := bufio.NewReader(out)
		io.WriteString(toFeed, tabbed("Tea 1 0 ann 5 a\n"))
		title, titleErr := printed.ReadString('\n')
		time.Sleep(time.Millisecond)
		io.WriteString(toFeed, tabbed("Milk 2 0 bo 5 a\nTea 1 0 ann 5 a\n"))
		toFeed.Close()
		rest, restErr := io.ReadAll(printed)
		err := errors.Join(titleErr, restErr, command.Wait())
		if err != nil || title != "\"Tea\"\n" || strings.Count(string(rest), title) != want {
			t.Errorf("a memory of %s gave %v and:\n%s%s", memory, err, title, rest)
		}
	}
}

// An interrupter interrupts as soon as something is logged to it.
type interrupter context.CancelFunc

func (interrupt interrupter) Write(text []byte) (int, error) {
	interrupt()
	return len(text), nil
}

// digestInterrupted sends lines that are all taken in one read, and interrupts between the two parts.
func digestInterrupted(t *testing.T, before, after string) (string, error) {
	ctx, interrupt := context.WithCancel(context.Background())
	defer interrupt()
	var out strings.Builder
	err := follow(ctx, optionsFor(time.Hour, nil), openFeed(t, before+"junk\n"+after), &out, interrupter(interrupt))
	return out.String(), err
}

func TestAnInterruptFlushes(t *testing.T) {
	out, err := digestInterrupted(t, "Tea 1 0 ann 5 a\n", "")
	if err != nil || out != "\"Tea\"\n  survived  \"ann\" [1], size 5 (+5)\n" {
		t.Fatalf("got %v and %q", err, out)
	}
}

// checkInterrupt counts the saves that are digested, with that many on each side of the interrupt.
func checkInterrupt(t *testing.T, before, after int) {
	t.Helper()
	var lines []string
	for page := range before + after {
		lines = append(lines, fmt.Sprintf("%d 1 0 ann 5 a\n", page))
	}
	out, err := digestInterrupted(t, strings.Join(lines[:before], ""), strings.Join(lines[before:], ""))
	if got := strings.Count(out, "survived"); got != len(lines) || err != nil {
		t.Fatalf("an interrupt after %d of %d saves gave %v, and digested %d", before, len(lines), err, got)
	}
}

func TestAnInterruptDigestsTheBacklog(t *testing.T) {
	checkInterrupt(t, 0, 200)
}

func TestEachLineThatWasReadIsDigestedWhereverTheInterruptFalls(t *testing.T) {
	for before := 0; before <= 100; before += 25 {
		for after := range 130 {
			checkInterrupt(t, before, after)
		}
	}
}
