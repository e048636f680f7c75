# Reviews

## 2027-01-09, at 8869c82
**No bug was found.** Everything below was run on the built broker, over real sockets.

### What was tried
- 50,000 random commands on 200 random tables, with ties, stops, `LATE`, next jobs, dropped connections and kills. The limits, the need for each pause, the suggestions, the announcements and `CREWS` all agreed with a model written for this review. Every crew that took its latest suggestion got `WORK`.
- Odd names, levels, times, stops, flags and distance tables. Half a line, several lines at once, and a client that shuts down its sending side. 3,000 silent strangers and 100 wrong tokens.
- A stop that began and one that ended just after a restart. Data from a build that had no stops. A second broker on the same folder, a linked folder, one replaced while in use, and files cut short or removed. Nothing that had been confirmed was lost without a warning.
- Up to 500 `STOPPED`s at once, at the largest sizes, while services became current. They took up to 68 s, but a pause that fell due still went out within 0.3 s, and the broker stayed up.

Setting the clock, a disk that hangs and a phone that vanishes weren't tried.

### For the owner to decide
Each of these follows README.md or NOTES.md, but could hurt someone. Unless it says otherwise, a case uses example/distances.csv and the default flags, with lee under way at gate/1 and a limit of 50.

1. **Two short `LATE`s can leave a stop unprotected where one long one wouldn't.** A funeral at meadow/7 has `gate@0-5`. It's 10½ minutes after the start, and the mowers have sent `AT gate 88`. `LATE lee 8` makes the stop `gate@0-13` and pauses them. `LATE lee 4` twice in a row leaves it `gate@0-5`, and they work on at the gate, though the procession is just as late. An office that reads "each `LATE` adds to the last" wouldn't expect that. Should a stop's end go by the total lateness?
2. **One crew's connections can hold up another's pause.** With 1,000 services of 32 sections each, a pause for a stop came 2 s late while another crew had 500 connections open, 9 s late with 3,000 and 27 s late with 10,000. It takes a crew's token, or a client that leaks connections. Should a crew's connections be limited?
3. **A crew with no connection can keep a next job from one that could go there.** Both crews send `AT chapel 96` and `NEXT rose`, and then the diggers hang up. The mowers are left with `PAUSE chapel TRY lily`, as rose is reserved for the diggers, who are `unreachable`. Yet `AT rose 96` gets the mowers `WORK rose`. Should a crew that can't be reached reserve room?
4. **`stopped` outlives a move.** The mowers send `AT chapel 92`, `STOPPED` and `AT gate 110`, and hang up. `CREWS` shows `CREW mowers stopped gate 110`, though they never confirmed a pause at the graveside or for that machine, so the office has no reason to check. Should an `AT` that changes the section or the levels need a new `STOPPED`?
5. **A crew isn't told that its next job was left out.** With a second service under way at meadow/1 and a limit of 70, mowers paused at `chapel 92` get only `OK` for `NEXT meadow`, just as if it were first already. Yet `AT meadow 92` gets `WORK meadow`. These are the two open questions in NOTES.md.
6. **Publishing many services is slow while hundreds of crews are connected.** With 500 crews connected, all out of earshot, and routes of 32 sections with the longest names, 900 `PUBLISH`es in a row took 7½ minutes. With no crews, 1,000 took about a second, and with 50 crews, 200 took 3 s. Does the office ever load that many in working hours?

The owner has already settled these three, and they still behave as described:
- A crew that's offline when it's paused counts as silent. With mowers at `chapel 90` offline, the diggers at `chapel 89` work on, and the two make about 51 dB.
- Noises below `--audible` aren't added up. Five crews at `chapel 76` all get `WORK` under a limit of 40, and make about 41 dB.
- A suggestion doesn't protect a service whose quiet begins just after the current ones end. That now goes for a next job too: meadow was suggested first, and the crew that went there was paused again seconds later.
