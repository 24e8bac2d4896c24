package main

import (
	"context"
	"fmt"
	"io"
	"os"
	"os/exec"
	"path/filepath"
	"strings"
	"testing"
	"time"
)

// Lines are written with spaces in place of their tabs.
func tabbed(lines string) string { return strings.ReplaceAll(lines, " ", "\t") }

func historyFile(t *testing.T, lines string) string {
	t.Helper()
	path := filepath.Join(t.TempDir(), "history.tsv")
	if err := os.WriteFile(path, []byte(tabbed(lines)), 0o600); err != nil {
		t.Fatal(err)
	}
	return path
}

func runCommand(t *testing.T, feed string, args ...string) (out, log string, status int) {
	t.Helper()
	ctx, cancel := context.WithTimeout(context.Background(), 2*time.Minute)
	defer cancel()
	var printed, logged strings.Builder
	command := exec.CommandContext(ctx, os.Args[0], args...)
	command.Env = append(os.Environ(), asCommand+"=1")
	command.Stdin, command.Stdout, command.Stderr = strings.NewReader(tabbed(feed)), &printed, &logged
	if err := command.Run(); command.ProcessState == nil {
		t.Fatal(err)
	}
	return printed.String(), logged.String(), command.ProcessState.ExitCode()
}

const (
	idleFeed = "Tea 104 90 Vic 12 c3\nTea 105 104 Bo 5200 a1\nTea 111 108 Bo 5300 e5\n"
	original = "Tea 90 80 Ann 5200 a1"

	withOriginal = `"Tea"
  undone    "Vic" [104], size 12 (-5188), by 105
  survived  "Bo" [105], size 5200 (+5188)
  (a revision is missing here)
  survived  "Bo" [111], size 5300
  reversal  "Bo" reversed ["Vic"] in 105, back to 90
  missing   [108]
`
	withoutHistory = `"Tea"
  survived  "Vic" [104], size 12
  survived  "Bo" [105], size 5200 (+5188)
  (a revision is missing here)
  survived  "Bo" [111], size 5300
`
)

func TestTheHistorySuppliesJustWhatIsWanted(t *testing.T) {
	for name, c := range map[string]struct{ lines, want string }{
		"one line":        {original + "\n", withOriginal},
		"CR LF and zeros": {"Tea 0090 80 Ann 5200 a1\r\n", withOriginal},
		"a second line":   {original + "\nTea 90 80 Ann 1 z\n", withOriginal},
		"unwanted lines":  {"Moon 90 80 Cy 1 z\nMoon 108 90 Cy 1 z\nTea 107 105 Vic 12 c3\n" + original + "\n", withOriginal},
		"an empty file":   {"", withoutHistory + "  missing   [90 108]\n"},
	} {
		out, log, status := runCommand(t, idleFeed, "-history", historyFile(t, c.lines))
		if out != c.want || log != "" || status != 0 {
			t.Errorf("%s gave %d, %q and:\n%s", name, status, log, out)
		}
	}
}

func TestTheHistoryFillsAGapOfSeveralRevisions(t *testing.T) {
	const want = `"Tea"
  survived  "Ann" [1], size 10 (+10)
  undone    "Vic" [2], size 99 (+89), by 3
  survived  "Dee" [5], size 30 (+10)
`
	path := historyFile(t, "Tea 4 3 Cy 20 c\nTea 3 2 Bo 10 a\n")
	out, log, status := runCommand(t, "Tea 1 0 Ann 10 a\nTea 2 1 Vic 99 b\nTea 5 4 Dee 30 d\n", "-history", path)
	if out != want || log != "" || status != 0 {
		t.Fatalf("got %d, %q and:\n%s", status, log, out)
	}
}

func TestMissingIsOnlyPrintedWithAHistoryAndSomethingMissing(t *testing.T) {
	if out, log, status := runCommand(t, idleFeed); out != withoutHistory || log != "" || status != 0 {
		t.Errorf("got %d, %q and:\n%s", status, log, out)
	}
	out, _, _ := runCommand(t, "Tea 104 90 Vic 12 c3\n", "-history", historyFile(t, original+"\n"))
	if out != "\"Tea\"\n  survived  \"Vic\" [104], size 12 (-5188)\n" {
		t.Errorf("got %q", out)
	}
}

func TestBadLinesOfTheHistoryAreReportedAndSkipped(t *testing.T) {
	path := historyFile(t, "Tea 90 80 Ann big z\n"+original+"\n\n")
	wantLog := path + ": line 1: bad line: the size isn't a whole number from 0 to 2^63-1\n" +
		path + ": line 3: bad line: the line doesn't have six fields with tabs between them\n"
	out, log, status := runCommand(t, idleFeed, "-history", path)
	if out != withOriginal || log != wantLog || status != 0 {
		t.Fatalf("got %d, %q and:\n%s", status, log, out)
	}
}

func TestAnUnreadableHistoryEndsTheCommandBeforeTheFeed(t *testing.T) {
	folder := t.TempDir()
	for _, path := range []string{filepath.Join(folder, "absent"), folder, ""} {
		out, log, status := runCommand(t, "junk\n"+idleFeed, "-history", path)
		if out != "" || !strings.HasPrefix(log, "digest: ") || strings.Count(log, "\n") != 1 || status != 1 {
			t.Errorf("%q gave %d, %q and %q", path, status, log, out)
		}
	}
}

func TestTheHistoryIsSuppliedBeforeAPoll(t *testing.T) {
	feed, toFeed := io.Pipe()
	defer toFeed.Close()
	printed, out := io.Pipe()
	past := history{{Page: "Tea", Revision: 90}: tabbed(original)}
	go func() { out.CloseWithError(follow(context.Background(), 0, time.Hour, past, feed, out, io.Discard)) }()
	io.WriteString(toFeed, tabbed("Tea 104 90 Vic 12 c3\n"))
	got := make([]byte, 1000)
	size, err := printed.Read(got)
	if string(got[:size]) != "\"Tea\"\n  survived  \"Vic\" [104], size 12 (-5188)\n" {
		t.Fatalf("got %q and %v", got[:size], err)
	}
}

// The feed's lines may be digested together or apart. Either way, the reversal needs both lookups.
func TestAGapIsFollowedBeforeAPoll(t *testing.T) {
	past, err := readHistory(historyFile(t, "Tea 3 2 Wes 20 c\nTea 2 1 Vic 99 b\n"), io.Discard)
	if err != nil {
		t.Fatal(err)
	}
	feed, toFeed := io.Pipe()
	defer toFeed.Close()
	printed, out := io.Pipe()
	go func() { out.CloseWithError(follow(context.Background(), 0, time.Hour, past, feed, out, io.Discard)) }()
	io.WriteString(toFeed, tabbed("Tea 1 0 Ann 10 a\nTea 4 3 Bo 10 a\n"))
	var got string
	for buffer := make([]byte, 1000); !strings.Contains(got, "[4]"); {
		size, err := printed.Read(buffer)
		if err != nil {
			t.Fatal(err)
		}
		got += string(buffer[:size])
	}
	if !strings.HasSuffix(got, `  reversal  "Bo" reversed ["Vic" "Wes"] in 4, back to 1`+"\n") {
		t.Fatalf("got:\n%s", got)
	}
}

// Asking for this many can take as long as the time between polls.
func TestLargeNumbersOfWantedRevisionsDoNotStallTheFeed(t *testing.T) {
	const pages = 600_000
	var feed strings.Builder
	for page := range pages {
		fmt.Fprintf(&feed, "%d 2 1 ann 5 a\n", page)
	}
	out, log, status := runCommand(t, feed.String(), "-history", historyFile(t, original+"\n"))
	if got := strings.Count(out, "  missing   [1]\n"); got != pages || log != "" || status != 0 {
		t.Fatalf("got %d, %q and %d digests", status, log, got)
	}
}
