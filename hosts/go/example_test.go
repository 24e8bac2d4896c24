package digester_test

import (
	"fmt"
	"log"
	"time"

	"digester"
)

// README.md shows this example.
func Example() {
	d, err := digester.New(10*time.Minute, 24*time.Hour) // quiet, memory
	if err != nil {
		log.Fatal(err)
	}
	defer d.Close()

	now := time.Now()
	for _, line := range []string{
		"Tea\t101\t90\tAnn\t5200\ta1",
		"Tea\t105\t104\tBo\t5200\ta1",
		"Tea\t104\t101\tVic\t12\tc3",
	} {
		if _, err := d.Push(line, now); err != nil {
			log.Print(err)
		}
	}

	digests, err := d.Poll(now.Add(10 * time.Minute)) // A service polls on a ticker.
	if err != nil {
		log.Fatal(err)
	}
	for _, digest := range digests {
		for _, run := range digest.Runs {
			fmt.Println(digest.Page, run.Editor, run.Revisions, "undone:", run.Undone != nil)
		}
	}
	// Output:
	// Tea Ann [101] undone: false
	// Tea Vic [104] undone: true
	// Tea Bo [105] undone: false
}
