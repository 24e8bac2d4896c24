package main

import (
	"fmt"
	"path/filepath"
	"strings"
	"testing"
)

const (
	vandalism = "Tea 104 90 Vic 12 c3\n"
	idleFeed  = vandalism + "Tea 105 104 Bo 5200 a1\nTea 111 108 Bo 5300 e5\n"

	vandalismWithOriginal = `"Tea"
  survived  "Vic" [104], size 12 (-5188)
`
	withOriginal = `"Tea"
  undone    "Vic" [104], size 12 (-5188), by 105
  survived  "Bo" [105], size 5200 (+5188)
  (a revision is missing here)
  survived  "Bo" [111], size 5300
  reversal  "Bo" reversed ["Vic"] in 105, back to 90
  missing   [108]
`
	withoutHistory = `"Tea"
  survived  "Vic" [104], size 12
  survived  "Bo" [105], size 5200 (+5188)
  (a revision is missing here)
  survived  "Bo" [111], size 5300
`
)

func TestTheHistorySuppliesJustWhatIsWanted(t *testing.T) {
	for name, c := range map[string]struct{ lines, want string }{
		"one line":        {original, withOriginal},
		"CR LF and zeros": {"Tea 0090 80 Ann 5200 a1\r\n", withOriginal},
		"a second line":   {original + "Tea 90 80 Ann 1 z\n", withOriginal},
		"unwanted lines":  {"Moon 90 80 Cy 1 z\nMoon 108 90 Cy 1 z\nTea 107 105 Vic 12 c3\n" + original, withOriginal},
		"an empty file":   {"", withoutHistory + "  missing   [90 108]\n"},
	} {
		t.Run(name, func(t *testing.T) {
			checkCommand(t, outcome{out: c.want}, idleFeed, "-history", historyFile(t, c.lines))
		})
	}
}

func TestTheHistoryFillsAGapOfSeveralRevisions(t *testing.T) {
	const want = `"Tea"
  survived  "Ann" [1], size 10 (+10)
  undone    "Vic" [2], size 99 (+89), by 3
  survived  "Dee" [5], size 30 (+10)
`
	path := historyFile(t, "Tea 4 3 Cy 20 c\nTea 3 2 Bo 10 a\n")
	checkCommand(t, outcome{out: want}, "Tea 1 0 Ann 10 a\nTea 2 1 Vic 99 b\nTea 5 4 Dee 30 d\n", "-history", path)
}

func TestTheHistoryIsNotFollowedPastWhatIsWanted(t *testing.T) {
	const want = `"Tea"
  survived  "Vic" [5], size 12 (-8)
  survived  "Bo" [6], size 10 (-2)
`
	path := historyFile(t, "Tea 4 3 Cy 20 b\nTea 3 0 Ann 10 a\n")
	checkCommand(t, outcome{out: want}, "Tea 5 4 Vic 12 c\nTea 6 5 Bo 10 a\n", "-history", path)
}

func TestALoopInTheHistoryEnds(t *testing.T) {
	const want = `"Tea"
  survived  "Ann" [1], size 10 (+10)
  survived  "Dee" [5], size 30 (+10)
`
	path := historyFile(t, "Tea 4 3 Cy 20 c\nTea 3 4 Bo 15 b\n")
	checkCommand(t, outcome{out: want}, "Tea 1 0 Ann 10 a\nTea 5 4 Dee 30 d\n", "-history", path)
}

func TestAFingerprintInAnotherSpellingIsOtherContent(t *testing.T) {
	const want = `"Tea"
  survived  "Vic" [2], size 12 (+2)
  survived  "Bo" [3], size 10 (-2)
`
	path := historyFile(t, "Tea 1 0 Ann 10 A1\n")
	checkCommand(t, outcome{out: want}, "Tea 2 1 Vic 12 b2\nTea 3 2 Bo 10 a1\n", "-history", path)
}

func TestMissingIsOnlyPrintedWithAHistoryAndSomethingMissing(t *testing.T) {
	checkCommand(t, outcome{out: withoutHistory}, idleFeed)
	checkCommand(t, outcome{out: vandalismWithOriginal}, vandalism, "-history", historyFile(t, original))
}

func TestBadLinesOfTheHistoryAreReportedAndSkipped(t *testing.T) {
	path := historyFile(t, "Tea 90 80 Ann big z\n"+original+"\n")
	wantLog := path + ": line 1: bad line: the size isn't a whole number from 0 to 2^63-1\n" +
		path + ": line 3: bad line: the line doesn't have six fields with tabs between them\n"
	checkCommand(t, outcome{out: withOriginal, log: wantLog}, idleFeed, "-history", path)
}

func TestAnUnreadableHistoryEndsTheCommandBeforeTheFeed(t *testing.T) {
	folder := t.TempDir()
	for _, path := range []string{filepath.Join(folder, "absent"), folder, ""} {
		got := runCommand(t, "junk\n"+idleFeed, "-history", path)
		if got.out != "" || !strings.HasPrefix(got.log, "digest: ") || strings.Count(got.log, "\n") != 1 || got.status != 1 {
			t.Errorf("%q gave %v", path, got)
		}
	}
}

func TestTheHistoryIsSuppliedBeforeAPoll(t *testing.T) {
	printed := followOpenFeed(t, historyOf(t, original), vandalism)
	got := make([]byte, 1000)
	size, err := printed.Read(got)
	if string(got[:size]) != vandalismWithOriginal {
		t.Fatalf("got %q and %v", got[:size], err)
	}
}

// The feed's lines may be digested together or apart. Either way, the reversal needs both lookups.
func TestAGapIsFollowedBeforeAPoll(t *testing.T) {
	past := historyOf(t, "Tea 3 2 Wes 20 c\nTea 2 1 Vic 99 b\n")
	printed := followOpenFeed(t, past, "Tea 1 0 Ann 10 a\nTea 4 3 Bo 10 a\n")
	var got string
	for buffer := make([]byte, 1000); !strings.Contains(got, "[4]"); {
		size, err := printed.Read(buffer)
		if err != nil {
			t.Fatal(err)
		}
		got += string(buffer[:size])
	}
	if !strings.HasSuffix(got, `  reversal  "Bo" reversed ["Vic" "Wes"] in 4, back to 1`+"\n") {
		t.Fatalf("got:\n%s", got)
	}
}

// Every page wants a revision that the history lacks, and all are looked up when the feed ends.
func TestLargeNumbersOfWantedRevisionsDoNotStallTheFeed(t *testing.T) {
	const pages = 600_000
	var feed strings.Builder
	for page := range pages {
		fmt.Fprintf(&feed, "%d 2 1 ann 5 a\n", page)
	}
	got := runCommand(t, feed.String(), "-history", historyFile(t, original))
	if digests := strings.Count(got.out, "  missing   [1]\n"); digests != pages || got.log != "" || got.status != 0 {
		t.Fatalf("got %d, %q and %d digests", got.status, got.log, digests)
	}
}
