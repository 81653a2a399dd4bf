# Notes

## Open questions
None.

## Rules that must always hold
1. My farm's working interval never exceeds a silence that it has been seen to survive.
2. Losses during a shared outage never shorten my farm's interval, even if my neighbors' connections
   outlast it. README.md says where the relay can't tell.
3. Only one of my robots is tested at a time, and none while a technician is at work on my farm.
4. Robots that lose the relay together don't all dial back at once.
5. As a technician, I'm either connected to a robot that has just answered, or told when it should
   be back.
6. Only a signed-in technician reaches my robot, and a session's bytes go, whole and in order, to
   nobody but its other end.
7. If I end a session and it closes cleanly, the robot has acknowledged every byte that I sent, unless
   it ended the session first.
8. Trying a ceiling again never shortens my farm's interval.
9. From the time that `BOOKED` gave until my visit ends, no robot on that farm is in a silence over the
   interval that the farm had when that silence began (if it had one), or still due back from one.
10. While I'm in line for a robot, nobody who asked after me gets it.
11. While my setting stands, the farm's interval is never over it.
12. While a farm is at its set interval, no test of a longer silence begins there.
13. My farm settles, whether its router forgets, closes or resets idle links.
14. Nothing that I send costs me bytes that the robot was told had been passed on. README.md says how fast
    I have to read them.
15. With or without TLS, `AWAY` gives the turn at which my robot should dial, by what it's taken to have heard.

## Other rules
A link is a robot's connection, and README.md explains the other terms.

### Tests and ceilings
- A new farm has no interval. Its robots are pinged after the shortest silence, and it takes no
  technicians until one has answered.
- A farm stops testing once it's within an eighth of its ceiling, unless a setting calls for a silence in
  between.
- A test is run again if TCP hasn't acknowledged its `QUIET` within a twentieth of the silence. The second
  run has no `QUIET`, so a drop just as that begins isn't seen.
- After a session, its robot isn't tested until it has answered a ping that was sent after the end.
- A test whose link ends after the interval is judged as if it had run its course, whoever closed or reset
  it. One that ends sooner is a lost heartbeat. In a recheck, the line is at nine tenths of what that has
  climbed to.
- After an outage spoils a test, the farm rests for a random time, which doubles each time up to 128
  times the length of the test.
- A test that's called off shows only the silence that it had. If it's then lost it isn't judged, and is a
  lost heartbeat if the farm has survived that much.
- A ceiling's wait counts from when its loss was judged. A try that's spoiled by an outage, cut short or put
  off is run later, and doesn't double the wait. A ceiling that was saved with no wait has a week.
- Testing resumes with the first heartbeat after a visit ends, or after `UNSET`.

### Outages and witnesses
- A loss is shared if one in twenty of the neighbors vanished or was out of reach at the same time, so in a
  small region one is enough. Farms that are all lost in tests of longer silences don't count for each other.
- While a farm is in a recheck, a lost link that isn't under test counts as an outage for its neighbors
  only if it was the farm's last, or had been silent for no longer than the recheck has climbed.
- A farm that has been out of reach for over a day no longer counts. A restart starts that day again for
  each farm that has learned an interval, but only for its neighbors' rechecks.
- One robot on a witness's farm is pinged every quarter of the grace, and the farm counts as vanished if it's
  unheard for three quarters. Its own test is cut short, and starts again afterward.
- Every connected farm in the region is a witness once the ping that ends a recheck's test is a quarter of
  the grace late.
- One neighbor in twenty is a witness for the whole of a recheck's second, deciding try. They're the first
  connected farms in the order of turns, except that farms with rechecks of their own come last.
- A witness's ping that goes unanswered ends a link no sooner than its next heartbeat would have, unless
  a technician asks for the robot or a booking calls off its test. If it's answered after the grace, one
  more corrects the robot's turn.

### Links and sessions
- Every technician may reach every robot.
- A robot that signs in again replaces its old connection, and that ends its session.
- A robot that keeps sending frames keeps its link, even if it never answers its ping, unless its line is as
  slow as README.md's limits say.
- After a technician's close, the robot's minute starts when the relay sees that close, and again at each
  `ACK` of at least a byte. Its data and its answers to pings buy no time.
- If a technician has closed both ways, the robot's bytes are dropped and the upload goes on, with up to
  1 MB that has reached the relay. A connection that's reset before its close is seen ends the session at
  once.
- While a technician leaves the robot's bytes unread, their own aren't passed on, and the end of the
  session waits for them.

### Lines
- Every `WAIT` is in line until it gets `CONNECTED`, even for a robot that's free. What its technician
  sends meanwhile goes to the robot if they're connected, and is otherwise read as their next commands.
- A technician whose close is held back by TCP keeps their place, as does one who has vanished over TLS. If
  they have hung up, their session opens and closes with none of their bytes. If they have closed only their
  sending side, they're connected as if they hadn't.
- Joining a line calls off no test. The ping for the first in line does, as for `CONNECT`.
- At its limit, a `WAIT` that's first in line, and whose ping is still out, gets `AWAY arriving 0`.

### Bookings and settings
- `BOOKED` goes by the silence that a robot was told to expect, however early it was lost, if that's over the
  interval as it was then or is now. A robot that has missed its turn no longer delays it. One that keeps
  talking but doesn't answer in twice the grace is taken to be lost.
- `BOOK` and `SET` call off a test only once the change is saved. `SET` calls off any that's longer than the
  setting needs, and its reply doesn't wait for the robot.
- A booking stands even if its technician is taken out of the token file. A farm that's taken out has its
  bookings and its setting again when it's put back.
- A farm is at its set interval as soon as `STATUS` shows it, which is rounded up to a millisecond.
- A recheck climbs only to the set interval. If it has already passed a new setting, it ends at the next
  heartbeat that's answered.
- A setting that's out of range after a restart counts as the nearest one in range, and stays saved as it was
  given. If `--shortest` is over nine tenths of `--longest`, every `SET` gets `ERR bad`, and a saved setting
  counts as that nine tenths.
- A number is plain digits, and is checked before the name that goes with it.

### Starting and saving
- The relay exits with code 2 for a bad option, 3 if its data is in use, and 4 if that's damaged.
- The token file is read only at startup. Adding or removing a robot moves the others' turns.
- A name may have several tokens. One whose role is neither 1 nor 2 is denied, and if its name has no
  better one, the relay doesn't start.
- Each part of a robot's name has 1 to 64 lower-case letters, digits or hyphens. A technician's name
  has no slash.
- What farms have learned is saved once in each `--grace`, and at shutdown. A restart forgets rechecks,
  and tests that have yet to be judged.
- Bookings and ceilings' waits run on by the machine's date while the relay is stopped. Setting that clock
  doesn't move them until the relay restarts.
- If the disk fails partway through a save, and the relay dies before it can undo that, a change that got
  `ERR later` may be there after the restart.
