package main

import (
	"context"
	"fmt"
	"io"
	"regexp"
	"runtime"
	"slices"
	"strings"
	"testing"
	"time"
)

// byTitle sorts printed digests, since which pages tie to the microsecond differs from run to run.
func byTitle(out string) []string {
	digests := strings.Split("\n"+strings.TrimSuffix(out, "\n"), "\n\"")
	slices.Sort(digests)
	return digests
}

func TestLargeFeedTakesAtMostHalfAsLongAgainWithAHistory(t *testing.T) {
	const saves, pages = 1_300_000, 725_000
	var feed strings.Builder
	for i := 1; i <= saves; i++ {
		fmt.Fprintf(&feed, "Article_number_%d %d %d Ann 5 %d\n", i*7919%pages, i+pages, i, i)
	}
	path := historyFile(t, original)

	// Each way's fastest run counts, so that a busy moment on the machine doesn't.
	run := func(fastest *time.Duration, args ...string) string {
		began := time.Now()
		got := runCommand(t, feed.String(), args...)
		if got.log != "" || got.status != 0 {
			t.Fatalf("got %d and %q", got.status, got.log)
		}
		*fastest = min(*fastest, time.Since(began))
		return got.out
	}
	without, with := time.Hour, time.Hour
	missing := regexp.MustCompile(`  missing   .*\n`)
	for range 4 {
		want, out := run(&without), run(&with, "-history", path)
		if !slices.Equal(byTitle(missing.ReplaceAllString(out, "")), byTitle(want)) || strings.Count(out, "missing") != pages {
			t.Fatal("the digests didn't just gain their missing lines")
		}
		if with <= without*3/2 {
			return
		}
	}
	t.Fatalf("it took %v, against %v without a history", with, without)
}

// An idleEnd keeps a feed open for that long, so that the command polls many times.
type idleEnd time.Duration

func (idle idleEnd) Read([]byte) (int, error) {
	time.Sleep(time.Duration(idle))
	return 0, io.EOF
}

func allocations(t *testing.T, past history, feed string, idle time.Duration) int {
	var before, after runtime.MemStats
	runtime.ReadMemStats(&before)
	lines := io.MultiReader(feedOf(feed), idleEnd(idle))
	if err := follow(context.Background(), optionsFor(time.Hour, past), lines, io.Discard, io.Discard); err != nil {
		t.Fatal(err)
	}
	runtime.ReadMemStats(&after)
	return int(after.Mallocs - before.Mallocs)
}

// Listing a wanted revision allocates, so allocations show work that's repeated, on any machine.
func TestLargeLookupsTakeAFixedAmountOfWorkForEachLine(t *testing.T) {
	const saves, mostPerLine = 10_000, 10
	for name, c := range map[string]struct{ pages, savesWithParentInHistory, gap int }{
		"nothing found":                {saves, 0, 0},
		"everything found":             {saves, saves, 0},
		"a long gap beside many pages": {saves, saves / 2, 500},
		"a long gap beside many gaps":  {1, 0, 500},
	} {
		var feed, earlier strings.Builder
		line := func(page, revision int) string {
			return fmt.Sprintf("%d %d %d Ann 5 a\n", page, revision, revision-1)
		}
		for i := range saves {
			feed.WriteString(line(i%c.pages, 1000+2*i))
			if i < c.savesWithParentInHistory {
				earlier.WriteString(line(i%c.pages, 999+2*i))
			}
		}
		feed.WriteString(line(0, 1) + line(0, 2+c.gap))
		for i := range c.gap {
			earlier.WriteString(line(0, 2+i))
		}

		past := historyOf(t, original+earlier.String()) // An empty one is never looked in.
		extra := allocations(t, past, feed.String(), 2*time.Second) - allocations(t, nil, feed.String(), 0)
		if perLine := extra / (saves + len(past)); perLine > mostPerLine {
			t.Errorf("%s took %d more allocations a line", name, perLine)
		}
	}
}
