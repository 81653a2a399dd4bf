# Notes

## Open questions
- **What counts as a shared outage?** The spec gives no number. Here a loss is shared if one in
  twenty of the region's other farms vanished or was out of reach at the same time, so in a small
  region one other farm is enough. That favors "never shorten it", and has a price. One very
  unreliable farm can hold up its neighbors' learning. And if a carrier cuts a whole region's timeout,
  its farms take up to a few days to adapt, in which only one robot on each is dependably reachable.
  A farm that's alone in its region has no witnesses, so a flapping line can shorten its interval.
- **What is a new farm's interval, before it has survived anything?** Here it has none. Its robots
  are pinged after the shortest silence that the relay keeps, and it takes no technicians until one
  has answered.
- **Does a session stop tests of the whole farm, or just of its robot?** Here, of the whole farm.
- **May every technician reach every robot?** Here, yes.

## Rules that must always hold
1. My farm's working interval never exceeds a silence that it has been seen to survive.
2. Losses during a shared outage never shorten my farm's interval.
3. Only one of my robots is tested at a time, and none while a technician is at work on my farm.
4. Robots that lose the relay together don't all dial back at once.
5. As a technician, I'm either connected to a robot that has just answered, or told when it should
   be back.
6. Only a signed-in technician reaches my robot, and a session's bytes go, whole and in order, to
   nobody but its other end.

## Other rules
- Farms that are all lost in tests of longer silences don't count as an outage for each other. At
  worst that sets a ceiling too low, and it never shortens an interval.
- A farm that has been out of reach for over a day no longer counts as a witness.
- After an outage spoils a test, the farm rests for a random time, which doubles each time up to 128
  times the length of the test.
- A farm stops testing once it's within an eighth of its ceiling. It tries the ceiling again each week.
- A robot that signs in again replaces its old connection, and that ends its session.
- A technician who closes only their sending side ends the session too. What they had sent is still
  delivered, unless the robot makes no room for it for a minute.
- A technician who is silent for ten minutes outside a session is disconnected. A session has no limit.
- What farms have learned is saved once in each `--grace`, and at shutdown. A restart forgets rechecks
  and tests that have no verdict.
- The token file is read only at startup. Adding or removing a robot moves the others' turns.
- Each part of a robot's name has 1 to 64 lower-case letters, digits or hyphens. A technician's name
  has no slash.
