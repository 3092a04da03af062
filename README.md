# Executive Meeting Negotiator

A library, written in Stet and called from Go, that pursues a meeting time across busy calendars.
