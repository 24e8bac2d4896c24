package main

import (
	"context"
	"errors"
	"io"
	"time"

	"digester"
)

type options struct {
	quiet, memory time.Duration
	past          history
	showMissing   bool
}

// A digestSource is a Digester, by itself or withLookups.
type digestSource interface {
	Poll(now time.Time) ([]digester.Digest, error)
	Flush(now time.Time) ([]digester.Digest, error)
}

// follow prints the feed's digests to out. It carries on past a line that's bad or conflicting, and
// reports it to log.
func follow(ctx context.Context, opts options, feed io.Reader, out, log io.Writer) error {
	d, err := digester.New(opts.quiet, opts.memory)
	if err != nil {
		return err
	}
	defer d.Close()

	var source digestSource = d
	if len(opts.past) > 0 {
		source = withLookups{d, opts.past}
	}
	checker := lineChecker{log: log}
	push := func(line string) (digester.Arrival, error) { return d.Push(line, time.Now()) }
	emit := func(digests []digester.Digest, err error) error {
		return errors.Join(err, write(out, digests, opts.showMissing))
	}

	return watch(ctx, feed, handlers{
		onLine: func(line string) error { return checker.try(line, push) },
		onTick: func() error { return emit(source.Poll(time.Now())) },
		onEnd:  func() error { return emit(source.Flush(time.Now())) },
	})
}
