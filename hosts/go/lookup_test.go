package digester

import (
	"fmt"
	"math"
	"slices"
	"strings"
	"testing"
)

func checkWanted(t *testing.T, d *Digester, want ...Wanted) {
	t.Helper()
	if got, err := d.Wanted(); !slices.Equal(got, want) || err != nil {
		t.Fatalf("got %v and %v, not %v", got, err, want)
	}
}

func TestWantedRevisionsReachGo(t *testing.T) {
	d := open(t, 0)
	checkWanted(t, d)
	push(t, d, fmt.Sprintf("Tea 7 %d ann 1 a", math.MaxInt64), Accepted)
	push(t, d, "Tea 4 3 cy 3 c", Accepted)
	push(t, d, "Café 12 11 cy 5 e", Accepted)
	checkWanted(t, d, Wanted{"Café", 11}, Wanted{"Tea", 3}, Wanted{"Tea", math.MaxInt64})
}

func TestAskingAgainAndAgainFitsInBoundedMemory(t *testing.T) {
	d := open(t, 0)
	d.state.heap.limit = 1 << 20
	title := strings.Repeat("x", 300)
	push(t, d, title+" 2 1 ann 5 a", Accepted)
	for range 20_000 {
		checkWanted(t, d, Wanted{title, 1})
	}
}
