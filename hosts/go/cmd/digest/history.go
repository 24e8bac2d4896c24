package main

import (
	"errors"
	"io"
	"os"
	"strconv"
	"strings"
	"time"

	"digester"
)

// A history stands in for the encyclopedia, and has a line for each revision that can be looked up.
type history map[digester.Wanted]pastSave

type pastSave struct {
	line   string
	parent int64
}

// readHistory keeps the first good line for each revision, and reports bad lines to log.
func readHistory(path string, log io.Writer) (history, error) {
	text, err := os.ReadFile(path)
	if err != nil {
		return nil, err
	}

	// A Digester with nothing waiting takes no line, but still says which ones are bad.
	idle, err := digester.New(0, 0)
	if err != nil {
		return nil, err
	}
	defer idle.Close()

	past := history{}
	keep := func(line string) (digester.Arrival, error) {
		arrival, err := idle.Supply(line)
		if err == nil {
			err = past.add(line)
		}
		return arrival, err
	}
	checker := lineChecker{log: log, prefix: path + ": "}
	for _, line := range strings.SplitAfter(string(text), "\n") {
		if line == "" {
			break // The last line had an ending.
		}
		if err := checker.try(line, keep); err != nil {
			return nil, err
		}
	}
	return past, nil
}

// add files a line that the library can read, unless its revision already has one.
func (past history) add(line string) error {
	fields := strings.SplitN(line, "\t", 4)
	revision, revisionErr := strconv.ParseInt(fields[1], 10, 64)
	parent, parentErr := strconv.ParseInt(fields[2], 10, 64)
	if err := errors.Join(revisionErr, parentErr); err != nil {
		return err
	}
	key := digester.Wanted{Page: fields[0], Revision: revision}
	if _, ok := past[key]; !ok {
		past[key] = pastSave{line, parent}
	}
	return nil
}

// withLookups supplies a page's wanted revisions just before its digest, so none is gone over twice.
type withLookups struct {
	d    *digester.Digester
	past history
}

func (l withLookups) Poll(now time.Time) ([]digester.Digest, error) {
	wanted, err := l.d.WantedOnQuiet(now)
	if err != nil {
		return nil, err
	}
	if err := l.supply(wanted); err != nil {
		return nil, err
	}
	return l.d.Poll(now)
}

func (l withLookups) Flush(now time.Time) ([]digester.Digest, error) {
	wanted, err := l.d.Wanted()
	if err != nil {
		return nil, err
	}
	if err := l.supply(wanted); err != nil {
		return nil, err
	}
	return l.d.Flush(now)
}

// supply passes on what the history has of the wanted revisions, and of those that they make wanted.
func (l withLookups) supply(wanted []digester.Wanted) error {
	for _, w := range wanted {
		if err := l.supplyChain(w); err != nil {
			return err
		}
	}
	return nil
}

// supplyChain goes back from w, since a supplied revision can make only its own parent wanted.
func (l withLookups) supplyChain(w digester.Wanted) error {
	for {
		save, ok := l.past[w]
		if !ok {
			return nil
		}
		if _, err := l.d.Supply(save.line); err != nil {
			return err
		}
		w.Revision = save.parent
		if wants, err := l.d.Wants(w); !wants || err != nil {
			return err
		}
	}
}
