package main

import (
	"errors"
	"fmt"
	"io"
	"os"
	"strconv"
	"strings"
	"time"

	"digester"
)

// A history stands in for the encyclopedia, and has a line for each revision that can be looked up.
// It's nil if the command was given none.
type history map[digester.Wanted]string

// readHistory keeps the first good line for each revision, and reports bad lines to log.
func readHistory(path string, log io.Writer) (history, error) {
	text, err := os.ReadFile(path)
	if err != nil {
		return nil, err
	}

	// A Digester with nothing waiting takes no line, but still says which ones are bad.
	checker, err := digester.New(0, 0)
	if err != nil {
		return nil, err
	}
	defer checker.Close()

	past := history{}
	for i, line := range strings.SplitAfter(string(text), "\n") {
		if line == "" {
			break // The last line had an ending.
		}
		err := checkEnding(line)
		if err == nil {
			_, err = checker.Supply(line)
		}
		if errors.Is(err, digester.ErrBadLine) {
			fmt.Fprintf(log, "%s: line %d: %v\n", path, i+1, err)
			continue
		} else if err != nil {
			return nil, err
		}
		fields := strings.SplitN(line, "\t", 3)
		revision, err := strconv.ParseInt(fields[1], 10, 64)
		if err != nil {
			return nil, err
		}
		key := digester.Wanted{Page: fields[0], Revision: revision}
		if _, ok := past[key]; !ok {
			past[key] = line
		}
	}
	return past, nil
}

// poll only looks up the pages that it digests, so no page's wanted revisions are gone over twice.
func (past history) poll(d *digester.Digester, now time.Time) ([]digester.Digest, error) {
	if err := past.supply(d, func() ([]digester.Wanted, error) { return d.WantedOnQuiet(now) }); err != nil {
		return nil, err
	}
	return d.Poll(now)
}

func (past history) flush(d *digester.Digester, now time.Time) ([]digester.Digest, error) {
	if err := past.supply(d, d.Wanted); err != nil {
		return nil, err
	}
	return d.Flush(now)
}

// supply gives d what the history has of the listed revisions, and of those that they make wanted.
func (past history) supply(d *digester.Digester, list func() ([]digester.Wanted, error)) error {
	if len(past) == 0 {
		return nil
	}
	wanted, err := list()
	if err != nil {
		return err
	}
	for _, w := range wanted {
		if err := past.supplyChain(d, w); err != nil {
			return err
		}
	}
	return nil
}

// supplyChain goes back from w, since a supplied revision can make only its own parent wanted.
func (past history) supplyChain(d *digester.Digester, w digester.Wanted) error {
	for {
		line, ok := past[w]
		if !ok {
			return nil
		}
		_, err := d.Supply(line)
		if err != nil {
			return err
		}
		parent := strings.SplitN(line, "\t", 4)[2]
		if w.Revision, err = strconv.ParseInt(parent, 10, 64); err != nil {
			return err
		}
		if wants, err := d.Wants(w); !wants || err != nil {
			return err
		}
	}
}
