#!/bin/sh
# Times the inputs that take too long to load for the gate. Run it in the project's folder.
set -e

stet build --lib c negotiator.stet -o go/lib
cd go
go test -count=1 -run 'BystandersAddLittleToACalendarReport|NoMixOfSeats' .
