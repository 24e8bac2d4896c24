// Digest reads an edit feed from standard input, and prints each page's digest when it goes quiet.
// When the feed ends, or at an interrupt, it prints the digests of the pages that are left.
package main

import (
	"context"
	"flag"
	"fmt"
	"os"
	"os/signal"
	"syscall"
	"time"
)

func main() {
	var opts options
	flag.DurationVar(&opts.quiet, "quiet", 10*time.Minute, "how long a page goes without a save before its digest")
	flag.DurationVar(&opts.memory, "memory", 24*time.Hour, "how long a save is remembered after its digest")
	var historyPath *string
	flag.Func("history", "a `FILE` of feed lines, in which wanted revisions are looked up", func(path string) error {
		historyPath = &path
		return nil
	})
	flag.Parse()
	if flag.NArg() > 0 {
		fmt.Fprintln(os.Stderr, "digest: it takes no arguments, and reads the feed from standard input")
		os.Exit(2)
	}

	if historyPath != nil {
		var err error
		opts.past, err = readHistory(*historyPath, os.Stderr)
		exitOn(err)
		opts.showMissing = true
	}

	ctx, stop := signal.NotifyContext(context.Background(), os.Interrupt, syscall.SIGTERM)
	defer stop()
	exitOn(follow(ctx, opts, os.Stdin, os.Stdout, os.Stderr))
}

func exitOn(err error) {
	if err != nil {
		fmt.Fprintln(os.Stderr, "digest:", err)
		os.Exit(1)
	}
}
