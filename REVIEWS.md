# Reviews

The findings that still stand are among README.md's limits. The others have been fixed.

## 2027-01-08, at 336da5d

A second review of the same code, on real sockets, which looked where the one below didn't. I didn't run its four bugs
again. "The fast options" are the ticket's: `--shortest 100ms --longest 3200ms --grace 300ms --cycle 1s`.

- **The disk held.** A failing or full one gave `ERR later` and changed nothing, and a slow one held up no heartbeat.
  A damaged journal stopped the relay with code 4, or else lost its last changes with a line in the log.
- **These held too, with and without TLS:** silences and `WAIT`s of 11 minutes, closes and resets in line behind up to
  120 KB, 400 MB each way, one-byte frames, and sessions that begin with HTTP or TLS. So did three minutes of ten
  technicians who wait, book and set while links die and the relay stalls.
- **So did these, over TLS:** a `QUIET` that's held up, uploads that are cut short, and 14,900 robots.
- **Not tried:** a changed clock, backups, a technician's own slow line, or waits of over 11 minutes.

### Bugs, worst first

**1. Behind a router that closes idle links, a farm can lose its robot again and again, and never settle.**

- *Input:* the fast options, but with `--longest 800ms`. Hill and a healthy neighbor show 720. Hill's router begins to
  close idle links, at both ends, after 760 ms, which costs nothing at that interval. The relay is restarted with
  `--longest 3200ms`. A router that resets them does the same, and so does one that changes while hill is climbing.
- *Right answer:* hill loses a few tests, finds a ceiling and keeps its link at 720. It does so if the router forgets
  silently, with 11 dials in all. README.md says that two timeouts make a ceiling, and NOTES.md allows for routers
  that close or reset.
- *Seen:* 62 dials in 150 seconds, with no slowing. The robot is given `QUIET` 1600, 1600, 200, 400 and 720, over and
  over, and is lost in each 1600. No verdict is logged. When the neighbor's own router then changed, five or six of
  its lost tests were put down to a `regional_outage`, where otherwise none was.
- *It also happens with no change at all,* if the router's timer isn't exact. Of 24 new farms whose routers close after
  a random 745 to 810 ms, three dialed 54 to 73 times in three minutes, and the others 4 or 5. It takes a timeout
  between the farm's interval and the longest silence that it has survived.

**2. Over TLS, `AWAY` is far too late for a robot that has hung up without `close_notify`.**

- *Input:* TLS, `--shortest 20s --longest 40s --grace 300ms --cycle 1s`, and a farm that shows 36000. Its robot closes
  its socket, as when its program is restarted, and dials at its next turn. A technician asks for its `STATUS`.
- *Right answer:* `AWAY redialing` with under 1000, by rule 5. That's the answer without TLS, or after `close_notify`.
  README.md asks that only of technicians, and has a robot dial at its turn whenever the connection ends.
- *Seen:* `AWAY redialing 35918`, and the robot was back in a second. With just `--shortest 30m`, a robot whose turn
  was ten seconds away got 1929561, or 32 minutes, against 9581 without TLS.

**3. Over TLS, a download from a farm with a very slow line is reset, though the robot never stops sending.**

- *Input:* TLS and the default options, and a farm that shows 14400. In a session the robot sends 100,000 bytes, in
  frames of 16,384 and within its window. Its line carries a steady 700 bytes a second, so its `PONG` waits behind them.
- *Right answer:* all of them, and a clean close, as without TLS. NOTES.md says that a robot that keeps sending frames
  keeps its link even if it never answers, unless it stops for 30 seconds in one.
- *Seen:* the relay ended the link after 43 seconds, and the technician got 16,384 bytes and a reset. It arrives whole
  at 1,000 bytes a second, or in frames of 4,096. At 200 a second it's reset without TLS too, after a minute.

**4. Technicians who wait for robots in a very large region's outage slow the whole relay.**

- *Input:* the default options. All 14,000 farms of one region dial and are then lost. 400 technicians each `WAIT` for
  a different one of those robots. Another downloads 2 MB from a healthy robot in another region.
- *Right answer:* about the 0.01 seconds that it takes with nobody waiting, since nothing is happening in those lines.
- *Seen:* 42 seconds, and 2.4 more to sign in and connect. The relay used a whole core for as long as they waited.
  With 100 waiting it used four fifths of one, and the download was hardly slowed. In a region of 1,000 farms, 400
  used a fifth.

### Gaps that could hurt, for the owner to decide

- **An outage among farms that are still learning is reported as `overdue`.** Ten farms, each with one robot in a test,
  all lost their line. Twenty cycles later each gave `AWAY overdue`, where settled farms give `AWAY outage`. NOTES.md
  names this gap, but says that at worst it sets a ceiling too low. It also points a technician at the wrong fault.
- **A technician who reads steadily at 2 KB a second or less can be reset.** A download of 600,000 bytes ended after
  about 128,000, with or without TLS. At 3 KB a second larger ones arrived whole. NOTES.md has a reset only after a
  minute in which they read nothing. This seems to be the server library's limit on writes, so I don't count it as a bug.
- **Over TLS, a full relay gives a failed handshake, and not the `ERR later` in README.md.** It was full at 14,936
  robots, with a limit of 20,000 file descriptors.

## 2027-01-08, at 0929523

I ran the built relay on real sockets, with robots that follow README.md behind routers that forget.

- **These held:** 400 `SET`s and `UNSET`s at once, callers that reset in the middle of a save, a kill and a
  shutdown during saves, restarts with other options and token files, a second relay on the same data, odd
  numbers and names, a robot that sends `SET`, and settings on new farms, on either side of the timeout.
- **Also tried:** slow downloads with and without TLS, a link lost after a session, and rechecks in regions of
  4,800 to 14,500 farms.
- **Not tried:** damaged data, a failing disk, or waits of more than a few minutes. `WAIT` was only read.

### Bugs, worst first

**1. A download loses its end if the technician sends anything after the robot has closed.**

- *Input:* default options, without TLS. In a session the robot sends 200,000 bytes within its window, gets
  an `ACK` for all of them, and sends `CLOSE`. The technician reads steadily at 20 KB a second. Three seconds
  in, they send one byte, as a keystroke or their own protocol's keepalive would.
- *Right answer:* all 200,000 bytes, and a clean close. Rule 6 has a session's bytes arrive whole, and NOTES.md
  says that the end of a session waits for a technician who is still reading. They can't know that the robot has
  closed until they have read to the end.
- *Seen:* a reset after 129,024 bytes, and after 161,792 in another run. The robot had been told that all were
  passed on. A download of 600,000 bytes, with a byte sent each second, was reset after 505,856. The first case
  arrives whole if the byte isn't sent, or over TLS.

**2. In a very large region, a late ping in a recheck drops the robot, and shared drops shorten the interval.**

- *Input:* `--shortest 4s --longest 16s --grace 12s --cycle 2s`, and one region with hill and 14,500 other farms,
  each with one connected robot. No router forgets. Hill shows 14400, and then misses two heartbeats, which starts
  a recheck. As the ping of its test of 8 seconds goes out, the whole region's line holds traffic back for
  4 seconds, a third of the grace. That happens again if the test is run again.
- *Right answer:* hill keeps its link, since it answers within the grace, and keeps 14400, by rule 2. It does both
  with 10,000 neighbors, or with 7,000 that have two robots each. README.md speaks of 15,000 robots, and gives
  no limit for a region.
- *Seen:* both times the relay reset hill's connection, logged `task stopped: Memory (its limit is 8192 KB…)`, and
  judged the loss an `idle_timeout`. Hill fell to 3600, and then settled at 6750. With a router that really
  forgets, the same stop is logged, and the region's roll isn't called.

**3. After a session, `AWAY` gives a time that's too early, and calls a robot `overdue` that has missed no turn.**

- *Input:* `--shortest 10s --longest 20s --grace 300ms --cycle 1s`, and a farm that shows 18000. A technician
  connects, sends nothing, and closes after 12 seconds. The robot gets its `CLOSE`, and half a second later its
  link dies silently. Another technician keeps asking for its `STATUS`.
- *Right answer:* once the loss is noticed, 18.4 seconds after the session began, `AWAY redialing` with about
  12600. README.md has a robot dial only once it has heard nothing for its silence and the grace, and it heard
  the `CLOSE`. Rule 5 says that I'm told when it should be back.
- *Seen:* `AWAY redialing 610`, and then `AWAY overdue` for 12 seconds, starting at 996. The robot dialed at
  31 seconds, just when it should. The error is the time for which the session was idle, so by default it could be
  most of 54 minutes.

**4. A farm that's set to exactly `--shortest` never adapts, where it would with no setting.**

- *Input:* `--shortest 1s --longest 3200ms --grace 300ms --cycle 1s`, with hill and a healthy neighbor at 2880.
  `SET north/hill 1000`, and then hill's router begins to forget after 950 ms.
- *Right answer:* hill comes down to 900 and keeps its link, as it does with no setting, or when set to 1001.
  The ticket says that rechecks go on, and README.md that they can still shorten the interval.
- *Seen:* two minutes later the robot was still given `QUIET 1000` and lost at every heartbeat, with 15 dials in
  the last 30 seconds. This takes a timeout that's within a tenth of `--shortest`, so it's unlikely by default.

### Known gaps that could hurt, for the owner to decide

README.md or NOTES.md names each of these, and I saw each one.

- **A setting in the last tenth below the router's timeout is never reached, and costs robots.** Behind 3 seconds,
  `SET` 2690 lost none. 2710 lost two and settled at 2552, and 2850 lost two and settled at 2674. Each reply was `OK`,
  and an installer who has just read the timeout may well choose such a number.
- **A setting beyond a ceiling waits for that ceiling's try,** which is the open question in NOTES.md. After its router
  was replaced, a farm at 405 took 43 seconds to reach 2000. By default that's hours, and up to a week.
- **`BOOKED` is too early after a restart.** The relay was killed as a robot's link died silently in a test of
  20 seconds. `BOOK north/hill 0 60000` then got `BOOKED 0`, and `STATUS` gave `AWAY unseen 250`. The robot was
  back after 19 seconds, which by default could be an hour.
- **A closed farm that's still in the token file keeps its only neighbor from adapting after a restart.** The
  neighbor's router began to forget after 490 ms. It still showed 2880 after 100 seconds and nine lost links, and
  NOTES.md says that this lasts a day.
- **Four lost pings on one farm's own line can take it to the bottom.** Two heartbeats and the recheck's first two
  tests took it from 2880 to 90, with or without a neighbor. It was back at 720 half a minute later.
- **A technician who hangs up on a stalled upload keeps the robot busy.** After an upload of 1 MB that the robot didn't
  acknowledge, another technician still got `BUSY` 100 seconds later.
