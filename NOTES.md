# Notes

## Open questions
- **What counts as a shared outage?** The spec gives no number. Here a loss is shared if one in
  twenty of the region's other connected farms vanished at the same time, so in a small region one
  other farm is enough. That favors "never shorten it". The price is that one very unreliable farm
  can hold up its neighbors' learning.
- **What is a new farm's interval, before it has survived anything?** Here it has none. Its robots
  are pinged after the shortest silence that the relay keeps, and it takes no technicians until one
  has answered.
- **Does a session stop tests of the whole farm, or just of its robot?** Here, of the whole farm.

## Rules that must always hold
1. My farm's working interval never exceeds a silence that it has been seen to survive.
2. Losses during a shared outage never shorten my farm's interval.
3. Only one of my robots is tested at a time, and none while a technician is at work on my farm.
4. Robots that lose the relay together don't all dial back at once.
5. As a technician, I'm either connected to a robot that has just answered, or told when it should
   be back.
6. Only a signed-in technician reaches my robot, and a session's bytes go, whole and in order, to
   nobody but its other end.
