# Notes

## Open questions
None.

## Rules that must always hold
1. During a service, the crews left working are never, together, louder than its limit at the grave, at a plain section of its route, or at a stop that's current.
2. A crew is released only when no current service needs its silence.
3. A suggested move never pushes a service over its limit, even if every crew takes its suggestion at once. That includes its stops that aren't current yet, and a move to a crew's next job.
4. A crew knows of a service just while its machines would be heard at the grave, at a plain section, or at a stop that isn't over. The passing of time never sends a `SERVICE` line again.
5. The loudest crews are asked to pause first, and nobody is kept idle who could work within every limit.
6. A dropped connection or a restart never loses a service, its stops or its lateness, or ends a pause.
7. Only the records office can change a service, and a crew can speak only for itself.
8. A refused `AT` never ends a pause or takes a crew out of the count.
9. When there's room for only some of the waiting crews, it goes first to those that would use the smallest part of a limit.
10. The office is never shown `asked` for a crew that the broker knows it can't reach.
11. A stop pauses nobody unless it's current.
12. `LATE` never shortens the quiet at the grave, at a plain section, or at a stop whose `from` has come.
13. `NEXT` never moves, pauses or releases a crew, or undoes its `STOPPED`.
14. A dropped connection or a restart never loses a crew's next job.
15. Several `LATE`s sent together leave the same times as one for their sum.
16. A crew is shown as `stopped` only if it confirmed its pause in its present section, with its present levels.
17. A hung disk never leaves a connected crew with `WORK` more than about ten seconds after its pause is due.

## Other rules
- Each section is held to the limit by itself, so a long route is no stricter than a short one. The grave and the plain sections are kept quiet for the whole service.
- A stop is current from `--lead` before its `from`, and is over from its `to` on. Each counts by itself, so one that's over takes nothing from another stop, a plain section or a grave in the same section.
- For `LATE`, a time that is exactly now isn't in the future, and only a `to` that moves can pass 1440. A service that was saved before `LATE`s were totaled counts as published as it stands.
- `LATE`'s errors come in the order `syntax`, `missing`, `times`. A service is `missing` from the moment of its end. The latest end is the last moment of the year 9999, in UTC.
- Each `LATE` adds to the last. So after `ERR down` or a lost reply, the office should look at `SERVICES` before it sends one again. Publishing a service again replaces its lateness too.
- A crew that loses its connection still counts, until it signs off or the office removes it.
- A crew counts as silent once it's asked to pause, even if it's `unreachable`. Connecting and disconnecting change no order.
- A connection counts from just before the `OK` to its sign-in. It stops counting within about a second of closing, or of the crew shutting down its sending side, even if a command of its own is still being saved.
- A share below `--audible` counts as nothing, however many crews make one.
- Of crews that are equally loud, the one whose name sorts first is paused first. Of crews whose parts are equal, it's released last. Crews also take turns at suggestions in the order of their names.
- A crew's part is its share divided by the limit's energy, at whichever current service's grave, plain section or current stop makes that greatest. Parts are compared exactly.
- Room goes first to the crews that were working, in the order of their parts too. A paused crew never displaces one that's working within the limits, even a louder one.
- A pause goes with a crew when it moves, until it's released. The same levels in another order count as a change, and take back its `STOPPED`. A crew that an earlier version saved as `stopped` loads that way, since the data doesn't say where it confirmed.
- Each suggestion reserves its noise as though it were taken, so a crew may be offered fewer sections than would suit it alone. That goes for an `unreachable` crew's too, since it may be on its way. Suggestions change as crews and services do, and a new `PAUSE` line replaces the old ones.
- Next jobs are given room before any other suggestion, in the order of the crews' names. So one crew's `NEXT` may change another's suggestions. A next job that's suggested counts as its crew's first turn, and a working crew's reserves nothing.
- A next job that the distance table lacks is kept, and counts again once the broker is started with a table that has it.
- Like any change, `NEXT` brings the orders up to the clock. So a pause or a release that had just come due may follow its `OK`, up to a second before the timer would have sent it.
- Suggestions protect the current services, and those that become current before the last of them ends. So a crew may be sent to a grave whose quiet begins just after that, and be paused again there.
- A section that holds a protected service's grave, a plain section of its route or a stop that isn't over is never suggested, however high the limit, even as a next job.
- A service is announced as soon as it's published, however far off it is.
- A service whose end has already passed can't be published, so that a mistyped date doesn't end one that's under way.
- Orders and replies follow the machine's clock to within about a second, however small a step it's set by. A service that has ended is removed, and doesn't come back if the clock is set back. So a clock that's wrongly set ahead loses the bookings that it passes, and the office has to publish them again. A stop of an unfinished service does come back if the clock is set back, and the crews that had been sent `CLEAR` are told of the service again.
- A command that's still waiting when the broker gives up on its disk gets `ERR down` before its connection closes. The disk may hang for longer than ten seconds without stopping the broker, so long as nothing needs saving.
- The broker exits with 2 at startup if the distance table lacks a section that a crew or an unfinished service uses, even in a stop that's over, since `LATE` can bring that back. Start it with the old table, and move or remove them first.
- `AT` with no levels gets `ERR syntax`, even if its section is unknown too. A crew that an earlier version saved with no levels counts as silent until its next `AT`.
- If a crew is removed just after its `AT`, the order that follows the `OK` is `GONE`.
- A crew may have several connections, and each is sent the same news. A slow one skips to the latest.
- Hundreds of crews aren't expected to answer at once. Changes wait their turn, the office's included, and crews have no limit on their pace or their connections.
