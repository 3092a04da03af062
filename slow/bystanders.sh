#!/bin/sh
# Times a calendar report beside a packed quarter's requests. Run it in the project's folder.
set -e

stet build --lib c negotiator.stet -o go/lib
cd go
go test -count=1 -run BystandersAddLittleToACalendarReport .
