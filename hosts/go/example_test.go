package digester_test

import (
	"fmt"
	"log"
	"sync"
	"time"

	"digester"
)

// README.md shows this example.
func Example() {
	d, err := digester.New(10*time.Minute, 24*time.Hour) // quiet, memory
	if err != nil {
		log.Fatal(err)
	}
	defer d.Close()

	now := time.Now()
	for _, line := range []string{
		"Tea\t101\t90\tAnn\t5200\ta1",
		"Tea\t105\t104\tBo\t5200\ta1",
		"Tea\t104\t101\tVic\t12\tc3",
	} {
		if _, err := d.Push(line, now); err != nil {
			log.Print(err)
		}
	}

	digests, err := d.Poll(now.Add(10 * time.Minute)) // A service polls on a ticker.
	if err != nil {
		log.Fatal(err)
	}
	for _, digest := range digests {
		for _, run := range digest.Runs {
			fmt.Println(digest.Page, run.Editor, run.Revisions, "undone:", run.Undone != nil)
		}
	}
	// Output:
	// Tea Ann [101] undone: false
	// Tea Vic [104] undone: true
	// Tea Bo [105] undone: false
}

// README.md shows this function's body.
func digestWithLookups(
	d *digester.Digester,
	ticks <-chan time.Time,
	fetch func(page string, revision int64) (line string, ok bool),
	publish func(digester.Digest),
) {
	lookups := make(chan digester.Wanted, 1000)
	defer close(lookups)
	var pending sync.Map // The revisions that are queued or being fetched.
	for range 16 {
		go func() {
			for w := range lookups {
				if line, ok := fetch(w.Page, w.Revision); ok {
					if _, err := d.Supply(line); err != nil {
						log.Print(err)
					}
				}
				pending.Delete(w)
			}
		}()
	}

	for now := range ticks {
		digests, err := d.Poll(now)
		if err != nil {
			log.Fatal(err)
		}
		for _, digest := range digests {
			publish(digest)
		}

		wanted, err := d.Wanted()
		if err != nil {
			log.Fatal(err)
		}
		for _, w := range wanted {
			if len(lookups) == cap(lookups) {
				break // Waiting for room would delay the next poll.
			}
			if _, isPending := pending.LoadOrStore(w, true); !isPending {
				lookups <- w
			}
		}
	}
}

func ExampleDigester_Supply() {
	d, err := digester.New(10*time.Minute, 24*time.Hour)
	if err != nil {
		log.Fatal(err)
	}
	defer d.Close()
	now := time.Now()
	for _, line := range []string{"Tea\t104\t90\tVic\t12\tc3", "Tea\t105\t104\tBo\t5200\ta1"} {
		if _, err := d.Push(line, now); err != nil {
			log.Print(err)
		}
	}

	fetch := func(page string, revision int64) (string, bool) {
		return "Tea\t90\t80\tAnn\t5200\ta1", page == "Tea" && revision == 90
	}
	publish := func(digest digester.Digest) {
		for _, run := range digest.Runs {
			fmt.Println(digest.Page, run.Editor, run.Revisions, "undone:", run.Undone != nil)
		}
	}

	// The clock stands still until nothing is wanted, and then the page goes quiet.
	ticks := make(chan time.Time)
	go func() {
		for wanted, _ := d.Wanted(); len(wanted) > 0; wanted, _ = d.Wanted() {
			ticks <- now
		}
		ticks <- now.Add(10 * time.Minute)
		close(ticks)
	}()

	digestWithLookups(d, ticks, fetch, publish)
	// Output:
	// Tea Vic [104] undone: true
	// Tea Bo [105] undone: false
}
