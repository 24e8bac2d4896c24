package main

import "testing"

func TestAHiddenSaveIsPrintedLikeAnyOther(t *testing.T) {
	const want = `"Tea"
  survived  "Ann" [101], size 5200 (+5200)
  undone    "Vic" [104], size 12 (-5188), by 105
  survived  "Bo" [105], size 5200 (+5188)
  reversal  "Bo" reversed ["Vic"] in 105, back to 101
`
	checkCommand(t, outcome{out: want}, "Tea 101 0 Ann 5200 a1\nTea 104 101 Vic 12 \nTea 105 104 Bo 5200 a1\n")
}

func TestTheHistorySuppliesAHiddenSave(t *testing.T) {
	const want = "\"Tea\"\n  survived  \"Bo\" [105], size 5200 (+5188)\n"
	for _, ending := range []string{"\n", "\r\n"} {
		path := historyFile(t, "Tea 104 90 Vic 12 "+ending)
		checkCommand(t, outcome{out: want}, "Tea 105 104 Bo 5200 a1\n", "-history", path)
	}
}
