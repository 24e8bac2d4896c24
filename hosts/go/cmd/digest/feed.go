package main

import (
	"bufio"
	"context"
	"errors"
	"io"
	"time"
)

// The pause counts from the end of a tick's work, or slow lookups could leave no time to read the feed.
const pauseBetweenTicks = 100 * time.Millisecond

type handlers struct {
	onLine func(line string) error
	onTick func() error
	onEnd  func() error // The feed has ended, failed or been interrupted.
}

// watch calls the handlers until the feed ends or one of them fails. They all run on the caller's
// goroutine, so no line can slip in after the end.
func watch(ctx context.Context, feed io.Reader, h handlers) error {
	lines := make(chan string, 64)
	var readErr error
	go func() {
		readErr = readLines(ctx, feed, lines)
		close(lines)
	}()

	timer := time.NewTimer(pauseBetweenTicks)
	defer timer.Stop()
	for {
		select {
		case line, ok := <-lines:
			if !ok {
				return errors.Join(readErr, h.onEnd())
			}
			if err := h.onLine(line); err != nil {
				return err
			}
		case <-timer.C:
			if err := h.onTick(); err != nil {
				return err
			}
			timer.Reset(pauseBetweenTicks)
		}
	}
}

// readLines sends each line until the feed ends or is interrupted, neither of which is an error.
func readLines(ctx context.Context, feed io.Reader, lines chan<- string) error {
	reader := bufio.NewReader(interruptible{ctx, feed})
	for {
		line, err := reader.ReadString('\n')
		if err == errInterrupted {
			return nil // It's not the feed's fault if this line was cut, so it's dropped with no report.
		}
		if line != "" {
			lines <- line
		}
		if err == io.EOF {
			return nil
		} else if err != nil {
			return err
		}
	}
}

var errInterrupted = errors.New("interrupted")

// An interruptible feed ends at an interrupt, so the lines that were read before it are all pushed.
type interruptible struct {
	ctx  context.Context
	feed io.Reader
}

func (r interruptible) Read(p []byte) (int, error) {
	if r.ctx.Err() != nil {
		return 0, errInterrupted
	}

	// The feed's own Read can't be canceled, so it may outlive this call, and mustn't be given p.
	var size int
	buffer, done := make([]byte, len(p)), make(chan error, 1)
	go func() {
		var err error
		size, err = r.feed.Read(buffer)
		done <- err
	}()
	select {
	case err := <-done:
		return copy(p, buffer[:size]), err
	case <-r.ctx.Done():
		return 0, errInterrupted
	}
}
