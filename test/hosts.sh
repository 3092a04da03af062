#!/bin/sh
# Builds the library for Go, and runs Go's tests against it. It runs in the project's folder.
set -e

stet build --lib c negotiator.stet -o go/lib
cd go
go vet ./...
go test -race -short -count=1 -skip Model ./...

# The race detector would make the model ten times as slow.
go test -count=1 -run Model .

# README.md's example has to print what it shows.
readme_block() { sed -n "/^\`\`\`$1\$/,/^\`\`\`\$/p" ../README.md | grep -v '^```'; }
mkdir -p ../tmp
readme_block go > ../tmp/example.go
go run ../tmp/example.go > ../tmp/example.txt
readme_block text | diff - ../tmp/example.txt
