package main

import "testing"

const noEnding = "bad line: the line has no ending\n"

func TestACutLineOfTheFeedIsReportedAndSkipped(t *testing.T) {
	const want = `"Tea"
  survived  "Ann" [1], size 10 (+10)
  survived  "Vic" [2], size 12 (+2)
`
	for _, cut := range []string{"Tea 3 2 Bo 10 a", "Tea 3 2 Bo 10 ", "Tea 3 2 Bo 10 a\r"} {
		out, log, status := runCommand(t, "Tea 1 0 Ann 10 a1\nTea 2 1 Vic 12 b\n"+cut)
		if out != want || log != "line 3: "+noEnding || status != 0 {
			t.Errorf("%q gave %d, %q and:\n%s", cut, status, log, out)
		}
	}
}

func TestACutLineOfTheHistoryIsReportedAndSkipped(t *testing.T) {
	const want = `"Tea"
  survived  "Vic" [2], size 12
  survived  "Bo" [3], size 10 (-2)
  missing   [1]
`
	path := historyFile(t, "Tea 1 0 Ann 10 a")
	out, log, status := runCommand(t, "Tea 2 1 Vic 12 b\nTea 3 2 Bo 10 a1\n", "-history", path)
	if out != want || log != path+": line 1: "+noEnding || status != 0 {
		t.Fatalf("got %d, %q and:\n%s", status, log, out)
	}
}
