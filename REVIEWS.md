# Reviews

## 2027-01-08, at 0929523

I ran the built relay on real sockets, with robots that follow README.md behind routers that forget.

- **These held:** 400 `SET`s and `UNSET`s at once, callers that reset in the middle of a save, a kill and a
  shutdown during saves, restarts with other options and token files, a second relay on the same data, odd
  numbers and names, a robot that sends `SET`, and settings on new farms, on either side of the timeout.
- **Also tried:** slow downloads with and without TLS, a link lost after a session, and rechecks in regions of
  4,800 to 14,500 farms.
- **Not tried:** damaged data, a failing disk, or waits of more than a few minutes. `WAIT` was only read.

### Bugs, worst first

**1. A download loses its end if the technician sends anything after the robot has closed.**

- *Input:* default options, without TLS. In a session the robot sends 200,000 bytes within its window, gets
  an `ACK` for all of them, and sends `CLOSE`. The technician reads steadily at 20 KB a second. Three seconds
  in, they send one byte, as a keystroke or their own protocol's keepalive would.
- *Right answer:* all 200,000 bytes, and a clean close. Rule 6 has a session's bytes arrive whole, and NOTES.md
  says that the end of a session waits for a technician who is still reading. They can't know that the robot has
  closed until they have read to the end.
- *Seen:* a reset after 129,024 bytes, and after 161,792 in another run. The robot had been told that all were
  passed on. A download of 600,000 bytes, with a byte sent each second, was reset after 505,856. The first case
  arrives whole if the byte isn't sent, or over TLS.

**2. In a very large region, a late ping in a recheck drops the robot, and shared drops shorten the interval.**

- *Input:* `--shortest 4s --longest 16s --grace 12s --cycle 2s`, and one region with hill and 14,500 other farms,
  each with one connected robot. No router forgets. Hill shows 14400, and then misses two heartbeats, which starts
  a recheck. As the ping of its test of 8 seconds goes out, the whole region's line holds traffic back for
  4 seconds, a third of the grace. That happens again if the test is run again.
- *Right answer:* hill keeps its link, since it answers within the grace, and keeps 14400, by rule 2. It does both
  with 10,000 neighbors, or with 7,000 that have two robots each. README.md speaks of 15,000 robots, and gives
  no limit for a region.
- *Seen:* both times the relay reset hill's connection, logged `task stopped: Memory (its limit is 8192 KB…)`, and
  judged the loss an `idle_timeout`. Hill fell to 3600, and then settled at 6750. With a router that really
  forgets, the same stop is logged, and the region's roll isn't called.

**3. After a session, `AWAY` gives a time that's too early, and calls a robot `overdue` that has missed no turn.**

- *Input:* `--shortest 10s --longest 20s --grace 300ms --cycle 1s`, and a farm that shows 18000. A technician
  connects, sends nothing, and closes after 12 seconds. The robot gets its `CLOSE`, and half a second later its
  link dies silently. Another technician keeps asking for its `STATUS`.
- *Right answer:* once the loss is noticed, 18.4 seconds after the session began, `AWAY redialing` with about
  12600. README.md has a robot dial only once it has heard nothing for its silence and the grace, and it heard
  the `CLOSE`. Rule 5 says that I'm told when it should be back.
- *Seen:* `AWAY redialing 610`, and then `AWAY overdue` for 12 seconds, starting at 996. The robot dialed at
  31 seconds, just when it should. The error is the time for which the session was idle, so by default it could be
  most of 54 minutes.

**4. A farm that's set to exactly `--shortest` never adapts, where it would with no setting.**

- *Input:* `--shortest 1s --longest 3200ms --grace 300ms --cycle 1s`, with hill and a healthy neighbor at 2880.
  `SET north/hill 1000`, and then hill's router begins to forget after 950 ms.
- *Right answer:* hill comes down to 900 and keeps its link, as it does with no setting, or when set to 1001.
  The ticket says that rechecks go on, and README.md that they can still shorten the interval.
- *Seen:* two minutes later the robot was still given `QUIET 1000` and lost at every heartbeat, with 15 dials in
  the last 30 seconds. This takes a timeout that's within a tenth of `--shortest`, so it's unlikely by default.

### Known gaps that could hurt, for the owner to decide

README.md or NOTES.md names each of these, and I saw each one.

- **A setting in the last tenth below the router's timeout is never reached, and costs robots.** Behind 3 seconds,
  `SET` 2690 lost none. 2710 lost two and settled at 2552, and 2850 lost two and settled at 2674. Each reply was `OK`,
  and an installer who has just read the timeout may well choose such a number.
- **A setting beyond a ceiling waits for that ceiling's try,** which is the open question in NOTES.md. After its router
  was replaced, a farm at 405 took 43 seconds to reach 2000. By default that's hours, and up to a week.
- **`BOOKED` is too early after a restart.** The relay was killed as a robot's link died silently in a test of
  20 seconds. `BOOK north/hill 0 60000` then got `BOOKED 0`, and `STATUS` gave `AWAY unseen 250`. The robot was
  back after 19 seconds, which by default could be an hour.
- **A closed farm that's still in the token file keeps its only neighbor from adapting after a restart.** The
  neighbor's router began to forget after 490 ms. It still showed 2880 after 100 seconds and nine lost links, and
  NOTES.md says that this lasts a day.
- **Four lost pings on one farm's own line can take it to the bottom.** Two heartbeats and the recheck's first two
  tests took it from 2880 to 90, with or without a neighbor. It was back at 720 half a minute later.
- **A technician who hangs up on a stalled upload keeps the robot busy.** After an upload of 1 MB that the robot didn't
  acknowledge, another technician still got `BUSY` 100 seconds later.
