// Pursues a meeting time across busy calendars.
