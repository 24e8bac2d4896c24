package main

// These are the helpers that more than one file of tests uses.

import (
	"context"
	"fmt"
	"io"
	"os"
	"os/exec"
	"path/filepath"
	"strings"
	"testing"
	"time"
)

// This is the line for a history file that needs just one.
const original = "Tea 90 80 Ann 5200 a1\n"

// tabbed lets lines be written with spaces in place of their tabs. Each helper that takes lines uses it.
func tabbed(lines string) string { return strings.ReplaceAll(lines, " ", "\t") }

func feedOf(lines string) io.Reader { return strings.NewReader(tabbed(lines)) }

// openFeed gives the lines in one write, and then stays open until the test ends.
func openFeed(t *testing.T, lines string) io.Reader {
	feed, toFeed := io.Pipe()
	t.Cleanup(func() { toFeed.Close() })
	go io.WriteString(toFeed, tabbed(lines))
	return feed
}

func historyFile(t *testing.T, lines string) string {
	t.Helper()
	path := filepath.Join(t.TempDir(), "history.tsv")
	if err := os.WriteFile(path, []byte(tabbed(lines)), 0o600); err != nil {
		t.Fatal(err)
	}
	return path
}

func historyOf(t *testing.T, lines string) history {
	t.Helper()
	past, err := readHistory(historyFile(t, lines), io.Discard)
	if err != nil {
		t.Fatal(err)
	}
	return past
}

// optionsFor gives what the flags would, with an hour's memory, and -history unless past is nil.
func optionsFor(quiet time.Duration, past history) options {
	return options{quiet: quiet, memory: time.Hour, past: past, showMissing: past != nil}
}

// digestAll follows a feed to its end. No page goes quiet before then.
func digestAll(feed io.Reader) (out, log string, err error) {
	var printed, logged strings.Builder
	err = follow(context.Background(), optionsFor(time.Hour, nil), feed, &printed, &logged)
	return printed.String(), logged.String(), err
}

// followOpenFeed returns what's printed for a feed that stays open, on which pages go quiet at once.
func followOpenFeed(t *testing.T, past history, lines string) io.Reader {
	feed := openFeed(t, lines)
	printed, out := io.Pipe()
	go func() { out.CloseWithError(follow(context.Background(), optionsFor(0, past), feed, out, io.Discard)) }()
	return printed
}

// With this variable set, the test program is the command.
const asCommand = "DIGEST_TEST_AS_COMMAND"

func TestMain(m *testing.M) {
	if os.Getenv(asCommand) != "" {
		main()
		return
	}
	m.Run()
}

func newCommand(t *testing.T, timeLimit time.Duration, args ...string) *exec.Cmd {
	ctx, cancel := context.WithTimeout(context.Background(), timeLimit)
	t.Cleanup(cancel)
	command := exec.CommandContext(ctx, os.Args[0], args...)
	command.Env = append(os.Environ(), asCommand+"=1")
	return command
}

// An outcome is what the command printed, what it reported on standard error, and how it ended.
type outcome struct {
	out, log string
	status   int
}

func (o outcome) String() string {
	return fmt.Sprintf("status %d, %q and:\n%s", o.status, o.log, o.out)
}

func runCommand(t *testing.T, feed string, args ...string) outcome {
	t.Helper()
	var printed, logged strings.Builder
	command := newCommand(t, 2*time.Minute, args...)
	command.Stdin, command.Stdout, command.Stderr = feedOf(feed), &printed, &logged
	if err := command.Run(); command.ProcessState == nil {
		t.Fatal(err)
	}
	return outcome{printed.String(), logged.String(), command.ProcessState.ExitCode()}
}

func checkCommand(t *testing.T, want outcome, feed string, args ...string) {
	t.Helper()
	if got := runCommand(t, feed, args...); got != want {
		t.Errorf("%q with %q gave %v\nnot %v", feed, args, got, want)
	}
}
