# Reviews
Nothing below is still open. The bugs are fixed, the owner has decided each case, and README.md and NOTES.md say what holds today.

## 2027-01-09, at 8869c82
**No bug was found.** Everything below was run on the built broker, over real sockets.

### What was tried
- 50,000 random commands on 200 random tables, with ties, stops, `LATE`, next jobs, dropped connections and kills. The limits, the need for each pause, the suggestions, the announcements and `CREWS` all agreed with a model written for this review. Every crew that took its latest suggestion got `WORK`.
- Odd names, levels, times, stops, flags and distance tables. Half a line, several lines at once, and a client that shuts down its sending side. 3,000 silent strangers and 100 wrong tokens.
- A stop that began and one that ended just after a restart. Data from a build that had no stops. A second broker on the same folder, a linked folder, one replaced while in use, and files cut short or removed. Nothing that had been confirmed was lost without a warning.
- Up to 500 `STOPPED`s at once, at the largest sizes, while services became current. They took up to 68 s, but a pause that fell due still went out within 0.3 s, and the broker stayed up.

Setting the clock, a disk that hangs and a phone that vanishes weren't tried.

### For the owner to decide
Each of these follows README.md or NOTES.md, but could hurt someone. Unless it says otherwise, a case uses example/distances.csv and the default flags, with lee under way at gate/1 and a limit of 50.

1. **Two short `LATE`s can leave a stop unprotected where one long one wouldn't.** A funeral at meadow/7 has `gate@0-5`. It's 10½ minutes after the start, and the mowers have sent `AT gate 88`. `LATE lee 8` makes the stop `gate@0-13` and pauses them. `LATE lee 4` twice in a row leaves it `gate@0-5`, and they work on at the gate, though the procession is just as late. An office that reads "each `LATE` adds to the last" wouldn't expect that. Should a stop's end go by the total lateness?
2. **One crew's connections can hold up another's pause.** With 1,000 services of 32 sections each, a pause for a stop came 2 s late while another crew had 500 connections open, 9 s late with 3,000 and 27 s late with 10,000. It takes a crew's token, or a client that leaks connections. Should a crew's connections be limited?
3. **A crew with no connection can keep a next job from one that could go there.** Both crews send `AT chapel 96` and `NEXT rose`, and then the diggers hang up. The mowers are left with `PAUSE chapel TRY lily`, as rose is reserved for the diggers, who are `unreachable`. Yet `AT rose 96` gets the mowers `WORK rose`. Should a crew that can't be reached reserve room?
4. **`stopped` outlives a move.** The mowers send `AT chapel 92`, `STOPPED` and `AT gate 110`, and hang up. `CREWS` shows `CREW mowers stopped gate 110`, though they never confirmed a pause at the graveside or for that machine, so the office has no reason to check. Should an `AT` that changes the section or the levels need a new `STOPPED`?
5. **A crew isn't told that its next job was left out.** With a second service under way at meadow/1 and a limit of 70, mowers paused at `chapel 92` get only `OK` for `NEXT meadow`, just as if it were first already. Yet `AT meadow 92` gets `WORK meadow`. These are the two open questions in NOTES.md.
6. **Publishing many services is slow while hundreds of crews are connected.** With 500 crews connected, all out of earshot, and routes of 32 sections with the longest names, 900 `PUBLISH`es in a row took 7½ minutes. With no crews, 1,000 took about a second, and with 50 crews, 200 took 3 s. Does the office ever load that many in working hours?

The owner has already settled these three, and they still behave as described:
- A crew that's offline when it's paused counts as silent. With mowers at `chapel 90` offline, the diggers at `chapel 89` work on, and the two make about 51 dB.
- Noises below `--audible` aren't added up. Five crews at `chapel 76` all get `WORK` under a limit of 40, and make about 41 dB.
- A suggestion doesn't protect a service whose quiet begins just after the current ones end. That now goes for a next job too: meadow was suggested first, and the crew that went there was paused again seconds later.

## 2027-01-09, at 61ea436
**Two bugs were found.** This review looked where the last one didn't: a disk that hangs, setting the clock and a phone that vanishes. Everything was run on the built broker, over real sockets. A tracer held or failed the broker's syncs, and shifted the clock that it reads. Unless it says otherwise, a case uses example/distances.csv and the default flags.

### Bugs
**1. A minute into a hung save, the broker freezes with its connections open, and crews work on through a funeral.**
- *Input.* The mowers have sent `AT chapel 92`, and stay connected. The office publishes lee at gate/1, with a limit of 50 and a start 6½ minutes from now, so their pause is due in 90 s. The disk then hangs for 200 s, and the diggers send `AT meadow 80`. To hang it, run this before that `AT`:

      strace -f -o /dev/null -e trace=fdatasync -e inject=fdatasync:delay_enter=200s:when=1 -p PID

- *The right answer.* At about 100 s the broker exits with 1, and the mowers see their connection close. NOTES.md promises that when new orders can't be saved within ten seconds, "so that crews don't take its silence for permission".
- *What it did.* From 60 s after the diggers' `AT`, it answered nothing, not even `CREWS` or a new sign-in. It didn't exit, log that it was stopping or close a connection. The mowers' last order stayed `WORK chapel` until the disk came back, and their `PAUSE` came 113 s late. A pause that was due at 55 s came 148 s late.
- A second tracer gave the same freeze. With that one, the broker did exit in time when no command was waiting for the disk, which is the case that src/main.tests has.

**2. If the clock is set back by less than a minute, a stop doesn't come back, and crews are told to work at it.**
- *Input.* `PUBLISH lee meadow/7 2030-05-01T10:00:00Z 2030-05-01T11:00:00Z 50 gate@0-5`, and the mowers send `AT gate 88` and are paused. At 10:05:00 they get `CLEAR lee` and `WORK gate`. At 10:05:02 the clock, which was fast, is set back 50 s.
- *The right answer.* The `SERVICE` line and `PAUSE gate TRY chapel rose lily`, within about a second. The stop is current again, and they make 62 dB there. NOTES.md says that orders follow the clock to within about a second, and that a stop "does come back if the clock is set back".
- *What it did.* It sent nothing for the rest of the stop. At 10:04:17 another `AT gate 88` got `WORK gate`, and `CREWS` listed them as `working`.
- Steps of 20 s and 58 s did the same. Steps of 65 s and 120 s brought the pause back, and so did a restart. After a step of 50 s, a service that still had 39 s to run also got `ERR past`. The harm lasts a minute at most.

### What else was tried
- Syncs that were slow, failed or found the disk full, a write that was refused, and SIGTERM during a hung save. The broker recovered or exited as NOTES.md says, and nothing that had been confirmed was lost.
- The clock set forward over a stop and over a service's end, and then back. Leap seconds, the years 0 and 9999, and times less than a microsecond apart.
- Phones whose packets were all dropped. An idle one was shown as `unreachable` after 191 s, and one that was sent a pause after 15½ minutes, as README.md says.
- Bursts of 498 commands while up to 500 services became current, one of them on a slow disk. The broker stayed up.
- 64,000 changes and 32,000 connections, half of them reset. Memory stayed under 7 MB and the folder under 4 MB, and a restart was right.
- 500 crews reconnecting to 1,000 services with little memory. With 2 GB all were served. With 256 MB, well under what README.md gives, 397 were disconnected and the broker stayed up.
- Tokens with `/`, `:` or accents, two connections of a crew that signs off and returns, and half a line left waiting while a pause is sent.

### For the owner to decide
1. **A crew hears nothing while a command of its own waits to be saved.** In a burst of 498 commands, a crew that had just sent `NEXT` got its pause 13 to 17 s after an idle crew beside it. With the disk hung, a paused crew that sent its sign-in and an `AT` together got neither `OK` nor its saved `PAUSE` in 20 s, while the office was shown `asked`. Should a pause go out ahead of a reply?
2. **A phone that regains its signal may hear of its pause over a minute later.** One was sent a pause while it had no signal, and got the signal back about 4 minutes after that. The pause reached it 79 s later, and until then its last order was `WORK`. README.md warns the office, but doesn't tell a crew to sign in again. Should it?

### Not settled
When the broker gave up on a save that `strace` was holding, it logged that it was stopping, but its connections stayed open until the sync returned, 160 s later. The other tracer let it exit at once, so this may be `strace`'s doing, and it isn't counted as a bug. A real disk whose sync can't be interrupted may do the same, and wasn't tried.
