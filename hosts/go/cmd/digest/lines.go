package main

import (
	"errors"
	"fmt"
	"io"
	"strings"

	"digester"
)

// A line with no ending may have been cut, and half a fingerprint passes for a whole one.
var errNoEnding = fmt.Errorf("%w: the line has no ending", digester.ErrBadLine)

// A lineChecker numbers the lines of the feed or the history file, and reports those that are skipped.
type lineChecker struct {
	log    io.Writer
	prefix string // This begins each report.
	number int
}

// try passes the next line to use, if it's whole. A bad or conflicting line is reported, and is no error.
func (c *lineChecker) try(line string, use func(string) (digester.Arrival, error)) error {
	c.number++
	if !strings.HasSuffix(line, "\n") {
		c.report(errNoEnding.Error())
		return nil
	}
	switch arrival, err := use(line); {
	case errors.Is(err, digester.ErrBadLine):
		c.report(err.Error())
	case err != nil:
		return err
	case arrival == digester.Conflicting:
		c.report("an earlier line for this revision differs, and stands")
	}
	return nil
}

func (c *lineChecker) report(problem string) {
	fmt.Fprintf(c.log, "%sline %d: %s\n", c.prefix, c.number, problem)
}
