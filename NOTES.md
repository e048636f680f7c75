# Notes

## Rules that must always hold
1. During a service, the crews left working are never, together, louder than its limit at the grave, at a plain section of its route, or at a stop that's current.
2. A crew is released only when no current service needs its silence.
3. A suggested move never pushes a service over its limit, even if every crew takes its suggestion at once. That includes its stops that aren't current yet, and a move to a crew's next job.
4. A crew knows of a service just while its machines would be heard at the grave, at a plain section, or at a stop that isn't over. The passing of time never sends a `SERVICE` line again.
5. Nobody is kept idle who could work within every limit, so a stop pauses nobody unless it's current.
6. The loudest crews are asked to pause first. When there's room for only some of the waiting crews, it goes first to those that would use the smallest part of a limit.
7. A dropped connection or a restart never ends a pause, or loses a service, its stops, its lateness or a crew's next job.
8. Only the records office can change a service, and a crew can speak only for itself.
9. A refused `AT` never ends a pause or takes a crew out of the count.
10. `NEXT` never moves, pauses or releases a crew, or undoes its `STOPPED`.
11. `LATE` never shortens the quiet at the grave, at a plain section, or at a stop whose `from` has come.
12. Several `LATE`s sent together leave the same times as one for their sum.
13. The office is never shown `asked` for a crew that the broker knows it can't reach.
14. A crew is shown as `stopped` only if it confirmed its pause in its present section, with its present levels.
15. A hung disk never leaves a connected crew with `WORK` more than about ten seconds after its pause is due.

## Other rules
These are the ones that neither SPEC.md nor README.md gives.

### Services
- A service is announced as soon as it's published, however far off it is.
- Each section is held to the limit by itself, so a long route is no stricter than a short one. So is each stop, and one that's over takes nothing from another stop, a plain section or a grave in the same section.
- For `LATE`, a time that is exactly now isn't in the future, so a service is `missing` from the moment of its end. The latest end is the last moment of the year 9999, in UTC.
- `LATE`'s errors come in the order `syntax`, `missing`, `times`.

### Crews
- A pause goes with a crew when it moves, until it's released. The same levels in another order count as a change, and take back its `STOPPED`.
- Crews' parts of a limit are compared exactly.
- `AT` with no levels gets `ERR syntax`, even if its section is unknown too.
- If a crew is removed just after its `AT`, the order that follows the `OK` is `GONE`.

### Suggestions
- Each suggestion reserves its noise as though it were taken, so a crew may be offered fewer sections than would suit it alone. That goes for an `unreachable` crew's too, since it may be on its way.
- Suggestions change as crews and services do, and a new `PAUSE` line replaces the old ones.
- Paused crews' next jobs are given room first, and then the crews take turns at other suggestions, both in the order of their names. So one crew's `NEXT` may change another's suggestions. A next job that's suggested counts as its crew's first turn, and a working crew's reserves nothing.
- A crew may be sent to a grave whose quiet begins just after the current services end, and be paused again there.

### Connections
- Connecting and disconnecting change no order. A crew that loses its connection still counts, until it signs off or the office removes it.
- A connection counts from just before the `OK` to its sign-in. A crew that shuts down its sending side has closed it, and a closed one stops counting even if a command of its own is still being saved.
- A crew may have any number of connections, and each is sent the same news. A slow one skips to the latest.

### The clock
- Orders and replies follow the machine's clock to within about a second, however small a step it's set by.
- Every change brings the orders up to the clock, even a `NEXT`. So a pause or a release that had just come due may follow its `OK`, up to a second before the timer would have sent it.
- A service that has ended is removed, and doesn't come back if the clock is set back. So a clock that's wrongly set ahead loses the bookings that it passes, and the office has to publish them again. A stop of an unfinished service does come back, and the crews that had been sent `CLEAR` are told of the service again.

### The disk and restarts
- A command that's still waiting when the broker gives up on its disk gets `ERR down` before its connection closes. The disk may hang for longer than ten seconds without stopping the broker, so long as nothing needs saving.
- The broker exits with 2 at startup if the distance table lacks a section that a crew or an unfinished service uses, even in a stop that's over, since `LATE` can bring that back. Start it with the old table, and move or remove them first.
- A service that was saved before `LATE`s were totaled counts as published as it stands.
- A crew that an earlier build saved with no levels counts as silent until its next `AT`. One that it saved as `stopped` loads that way, since the data doesn't say where it confirmed.
