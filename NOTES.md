# Notes

## Open questions
None.

## Rules that must always hold
1. My farm's working interval never exceeds a silence that it has been seen to survive.
2. Losses during a shared outage never shorten my farm's interval, even if my neighbors' connections
   outlast it. README.md says where the relay can't tell.
3. Only one of my robots is tested at a time, and none while a technician is at work on my farm.
4. Robots that lose the relay together don't all dial back at once.
5. As a technician, I'm either connected to a robot that has just answered, or told when it should
   be back.
6. Only a signed-in technician reaches my robot, and a session's bytes go, whole and in order, to
   nobody but its other end.
7. If I end a session and it closes cleanly, the robot has acknowledged every byte that I sent, unless
   it ended the session first.
8. Trying a ceiling again never shortens my farm's interval.
9. From the time that `BOOKED` gave until my visit ends, no robot on that farm is in a silence over the
   interval that the farm had when that silence began (if it had one), or still due back from one.
10. While I'm in line for a robot, nobody who asked after me gets it.
11. While my setting stands, the farm's interval is never over it.
12. While a farm is at its set interval, no test of a longer silence begins there.
13. My farm settles, whether its router forgets, closes or resets idle links.
14. Nothing that I send costs me bytes that the robot was told had been passed on. README.md says how fast
    I have to read them.
15. With or without TLS, `AWAY` gives the turn at which my robot should dial, by what it's taken to have heard.

## Other rules
- A loss is shared if one in twenty of the region's other farms vanished or was out of reach at the
  same time, so in a small region one is enough. One very unreliable farm can hold up its neighbors'
  learning. If a carrier cuts a whole region's timeout, its farms take up to a few days to adapt, in
  which only one robot on each is dependably reachable.
- A new farm has no interval. Its robots are pinged after the shortest silence, and it takes no
  technicians until one has answered.
- A session stops tests on its whole farm, which can still be a witness. Every technician may reach
  every robot.
- After a session, its robot isn't tested until it has answered a ping that was sent after the end.
- A test is run again if TCP hasn't acknowledged its `QUIET` within a twentieth of the silence. So on a
  slow link, the shortest tests are each run twice.
- A witness's own test is cut short, and starts again afterward.
- An extra ping that goes unanswered ends a link no sooner than its next heartbeat would have, unless
  a technician asks for the robot or a booking calls off its test. If it's answered after the grace, one
  more corrects the robot's turn.
- The witnesses of a deciding test are the first connected farms in the region's line of turns, except
  that farms with rechecks of their own come last. So the same farms tend to pay for it.
- Farms that are all lost in tests of longer silences don't count as an outage for each other. That
  can set a ceiling too low until it's tried again, or have `AWAY` miss the outage, but never shortens an interval.
- A robot's own hang-ups can count as timeouts, since some routers close or reset an idle link. So one
  that keeps crashing can shorten its farm's interval, until the ceiling is tried again.
- A neighbor that takes over half of `--grace` to answer as a witness counts as cut off. In a small
  region, one that's always that slow keeps its neighbors from shortening their intervals.
- While a farm is in a recheck, a lost link that isn't under test counts as an outage for its neighbors
  only if it was the farm's last, or had been silent for no longer than the recheck has climbed.
- A farm that has been out of reach for over a day no longer counts as a witness. A restart starts that
  day again for each farm that has learned an interval, but only for its neighbors' rechecks.
- The relay doesn't save when it last heard each farm. So in a small region, a closed farm that's still in
  the token file keeps its neighbors from shortening their intervals for a day after each restart. And
  after a power cut, `AWAY unseen` gives a robot's next turn, though it won't dial until its silence has
  run out.
- After an outage spoils a test, the farm rests for a random time, which doubles each time up to 128
  times the length of the test.
- A farm stops testing once it's within an eighth of its ceiling, unless a setting calls for a silence in
  between. README.md says when it tries the ceiling again.
- A ceiling that was saved before ceilings had waits keeps its week. While the relay is stopped, a wait
  runs on by the machine's date.
- A test whose link ends after the interval is judged as if it had run its course, even if the farm has
  survived as much as it lasted. One that ends sooner is a lost heartbeat. In a recheck, the line is at nine
  tenths of what that has climbed to.
- A try that's cut short for a witness's ping doesn't double the wait, even if that ping is lost and
  judged an idle timeout.
- A robot's silence counts from the last frame that it's taken to have heard, and not from any that it sent. It's
  taken to have heard all that was sent before its unanswered ping. That ping, and what followed it, count only
  if something arrived from the robot after them, which shows that the link was alive.
- A robot that closes its link is expected at its next turn, with or without `close_notify`. One whose link is
  reset is taken not to know. Over TLS, a close in the middle of a record can't be told from a reset.
- A robot that signs in again replaces its old connection, and that ends its session.
- After a technician's close, the robot's minute starts when the relay sees that close, and again at each
  `ACK` of at least a byte. Its data and its answers to pings buy no time.
- If a technician has closed both ways, the robot's bytes are dropped and the upload goes on, with up to
  1 MB that has reached the relay. A connection that's reset before its close is seen ends the session at
  once.
- A stalled upload isn't reset until its technician is seen to close, since a robot may be slow on
  purpose. TCP holds a close back behind bytes that the relay has no room for, which takes over 128 KB,
  and then the robot's minute doesn't start. A technician who has hung up keeps it busy until TCP gives
  up, in about eight minutes. One who has closed only their sending side waits until they give up, or over
  TLS for ten minutes. Neither gets a clean close.
- While a technician leaves the robot's bytes unread, their own aren't passed on, and the end of the
  session waits for them. After a minute in which they read nothing, it's reset. Once the robot has closed,
  what they send is read and dropped, and buys them no time.
- A robot that stops for 30 seconds partway through a frame loses its link.
- A robot that keeps sending frames keeps its link, even if it never answers its ping, unless its line is as
  slow as README.md's limits say.
- A technician who is silent for ten minutes outside a session or a line is disconnected. A session has no
  limit, except that over TLS it's reset after ten minutes in which neither end sends or acknowledges
  anything. TCP's keepalive is put off there, so nothing else would find a technician who has vanished.
- For a booking, a robot's silence is the one that it was told to expect, however early it was lost. One
  that has missed its turn no longer delays `BOOKED`. One that keeps talking but doesn't answer in twice
  the grace is taken to be lost.
- If a recheck or a setting shortens the interval, `BOOKED` also allows for the robots that are still
  keeping to the old one, or were lost in it.
- `BOOK` and `SET` call off a test only once the change is saved. A test that's called off and then lost gets
  no verdict, and is a lost heartbeat if the farm has survived that much.
- A booking is saved as dates by the machine's clock. Setting that clock afterward doesn't move it until
  the relay restarts. It stands even if its technician is taken out of the token file.
- If the disk fails partway through a save, and the relay dies before it can undo that, a change that got
  `ERR later` may be there after the restart.
- A number is plain digits, and is checked before the name that goes with it.
- Every `WAIT` is in line until it gets `CONNECTED`, even for a robot that's free. What its technician
  sends meanwhile goes to the robot if they're connected, and is otherwise read as their next commands.
- A close can be held back in line too, behind over 128 KB. A technician who has hung up then keeps their
  place, and their session opens and closes with none of their bytes. One who has closed only their sending
  side is connected as if they hadn't. Over TLS, one who has vanished keeps their place too.
- Joining a line calls off no test. The ping for the first in line does, as for `CONNECT`.
- At its limit, a `WAIT` that's first in line, and whose ping is still out, gets `AWAY arriving 0`.
- A setting keeps the usual margin: a farm reaches it by surviving a silence that's a ninth longer, and
  tests nothing beyond that. `SET` calls off a test that's beyond it, even if the farm isn't there yet.
- A farm is at its set interval as soon as `STATUS` shows it, which is rounded up to a millisecond.
- A recheck climbs only to the set interval. If it has already passed a new setting, it ends at the next
  heartbeat that's answered.
- A setting that's out of range after a restart stays saved as it was given. If `--shortest` is over nine
  tenths of `--longest`, every `SET` gets `ERR bad`, and a saved setting counts as that nine tenths.
- What farms have learned is saved once in each `--grace`, and at shutdown. A restart forgets rechecks
  and tests that have no verdict.
- The token file is read only at startup. Adding or removing a robot moves the others' turns.
- A name may have several tokens. One whose role is neither 1 nor 2 is denied, and if its name has no
  better one, the relay doesn't start.
- Each part of a robot's name has 1 to 64 lower-case letters, digits or hyphens. A technician's name
  has no slash.
