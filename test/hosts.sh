#!/bin/sh
# Builds the library, and runs the Go tests against it. It starts in the package's folder.
set -eu

stet build --lib c digester.stet -o hosts/go/lib
cd hosts/go
go vet ./...
go test -race -count=1 -skip Large ./...
go test -count=1 -run Large ./...
