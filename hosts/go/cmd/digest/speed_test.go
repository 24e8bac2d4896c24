package main

import (
	"fmt"
	"regexp"
	"slices"
	"strings"
	"testing"
	"time"
)

// byTitle sorts printed digests, since which pages tie to the microsecond differs from run to run.
func byTitle(out string) []string {
	digests := strings.Split("\n"+strings.TrimSuffix(out, "\n"), "\n\"")
	slices.Sort(digests)
	return digests
}

func TestLargeFeedTakesAtMostHalfAsLongAgainWithAHistory(t *testing.T) {
	const saves, pages = 1_300_000, 725_000
	var feed strings.Builder
	for i := 1; i <= saves; i++ {
		fmt.Fprintf(&feed, "Article_number_%d %d %d Ann 5 %d\n", i*7919%pages, i+pages, i, i)
	}
	path := historyFile(t, original+"\n")

	// Each way's fastest run counts, so that a busy moment on the machine doesn't.
	run := func(fastest *time.Duration, args ...string) string {
		began := time.Now()
		out, log, status := runCommand(t, feed.String(), args...)
		if log != "" || status != 0 {
			t.Fatalf("got %d and %q", status, log)
		}
		*fastest = min(*fastest, time.Since(began))
		return out
	}
	without, with := time.Hour, time.Hour
	missing := regexp.MustCompile(`  missing   .*\n`)
	for range 4 {
		want, out := run(&without), run(&with, "-history", path)
		if !slices.Equal(byTitle(missing.ReplaceAllString(out, "")), byTitle(want)) || strings.Count(out, "missing") != pages {
			t.Fatal("the digests didn't just gain their missing lines")
		}
		if with <= without*3/2 {
			return
		}
	}
	t.Fatalf("it took %v, against %v without a history", with, without)
}
