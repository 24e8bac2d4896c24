package main

import (
	"errors"
	"fmt"
	"io"
	"os"
	"strconv"
	"strings"

	"digester"
)

// A history stands in for the encyclopedia, and has a line for each revision that can be looked up.
// It's nil if the command was given none.
type history map[digester.Wanted]string

// readHistory keeps the first good line for each revision, and reports bad lines to log.
func readHistory(path string, log io.Writer) (history, error) {
	text, err := os.ReadFile(path)
	if err != nil {
		return nil, err
	}

	// A Digester with nothing waiting takes no line, but still says which ones are bad.
	checker, err := digester.New(0, 0)
	if err != nil {
		return nil, err
	}
	defer checker.Close()

	past := history{}
	for i, line := range strings.SplitAfter(string(text), "\n") {
		if line == "" {
			break // The last line had an ending.
		}
		err := checkEnding(line)
		if err == nil {
			_, err = checker.Supply(line)
		}
		if errors.Is(err, digester.ErrBadLine) {
			fmt.Fprintf(log, "%s: line %d: %v\n", path, i+1, err)
			continue
		} else if err != nil {
			return nil, err
		}
		fields := strings.SplitN(line, "\t", 3)
		revision, err := strconv.ParseInt(fields[1], 10, 64)
		if err != nil {
			return nil, err
		}
		key := digester.Wanted{Page: fields[0], Revision: revision}
		if _, ok := past[key]; !ok {
			past[key] = line
		}
	}
	return past, nil
}

// supply gives d each revision that it wants and the history has, until that makes no more wanted.
func (past history) supply(d *digester.Digester) error {
	for again := len(past) > 0; again; {
		wanted, err := d.Wanted()
		if err != nil {
			return err
		}
		again = false
		for _, w := range wanted {
			if line, ok := past[w]; ok {
				if _, err := d.Supply(line); err != nil {
					return err
				}
				again = true
			}
		}
	}
	return nil
}
