#!/bin/sh
# Builds the library for Go, and runs Go's tests against it. It runs in the project's folder.
set -e

stet build --lib c negotiator.stet -o go/lib
cd go
go vet ./...
go test -race -short -count=1 -skip Model ./...

# The race detector would make the model ten times as slow.
go test -count=1 -run Model .
