package main

import (
	"errors"
	"fmt"
	"io"
	"maps"
	"strings"
	"testing"
	"testing/iotest"
)

const noEnding = "bad line: the line has no ending\n"

func TestACutLineOfTheFeedIsReportedAndSkipped(t *testing.T) {
	const want = `"Tea"
  survived  "Ann" [1], size 10 (+10)
  survived  "Vic" [2], size 12 (+2)
`
	for _, cut := range []string{"Tea 3 2 Bo 10 a", "Tea 3 2 Bo 10 ", "Tea 3 2 Bo 10 a\r"} {
		checkCommand(t, outcome{out: want, log: "line 3: " + noEnding}, "Tea 1 0 Ann 10 a1\nTea 2 1 Vic 12 b\n"+cut)
	}
}

func TestACutLineOfTheHistoryIsReportedAndSkipped(t *testing.T) {
	const want = `"Tea"
  survived  "Vic" [2], size 12
  survived  "Bo" [3], size 10 (-2)
  missing   [1]
`
	path := historyFile(t, "Tea 1 0 Ann 10 a")
	checkCommand(t, outcome{out: want, log: path + ": line 1: " + noEnding}, "Tea 2 1 Vic 12 b\nTea 3 2 Bo 10 a1\n", "-history", path)
}

// eachCut cuts some lines at every byte. It gives check what's left, the whole lines in that, and the
// report that's due for the rest.
func eachCut(check func(cut, whole, report string)) {
	text := tabbed("Thé 1 0 Ann 10 a1\nThé 2 1 Vic 12 \r\nThé 3 2 Bo 10 a1\r\nThé 4 3 Wes 14 a12\n")
	for size := range len(text) + 1 {
		cut, report := text[:size], ""
		whole := cut[:strings.LastIndex(cut, "\n")+1]
		if cut != whole {
			report = fmt.Sprintf("line %d: %s", strings.Count(cut, "\n")+1, noEnding)
		}
		check(cut, whole, report)
	}
}

func TestAFeedThatIsCutAnywhereGivesTheDigestsOfItsWholeLines(t *testing.T) {
	broken := errors.New("connection reset")
	for end, wantErr := range map[error]error{io.EOF: nil, broken: broken, errInterrupted: nil} {
		eachCut(func(cut, whole, report string) {
			if end == errInterrupted {
				report = ""
			}
			want, _, _ := digestAll(strings.NewReader(whole))
			out, log, err := digestAll(io.MultiReader(strings.NewReader(cut), iotest.ErrReader(end)))
			if out != want || log != report || !errors.Is(err, wantErr) {
				t.Errorf("%q and then %v gave %v, %q and:\n%s", cut, end, err, log, out)
			}
		})
	}
}

func TestAHistoryThatIsCutAnywhereHasJustItsWholeLines(t *testing.T) {
	eachCut(func(cut, whole, report string) {
		var log strings.Builder
		path := historyFile(t, cut)
		if report != "" {
			report = path + ": " + report
		}
		want, wantErr := readHistory(historyFile(t, whole), io.Discard)
		got, gotErr := readHistory(path, &log)
		if err := errors.Join(wantErr, gotErr); err != nil || !maps.Equal(got, want) || log.String() != report {
			t.Errorf("%q gave %v, %q and %v", cut, err, log.String(), got)
		}
	})
}
