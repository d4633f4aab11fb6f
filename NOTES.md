# Notes

## Open questions
- Should the line also guide the way out of the harder holes? Here it doesn't. That way uses other
  throttles and pairs, so the line goes on asking for 6 and for every pair, and the help says to leave
  the line, once it has failed. Rule 8 is taken to be about the line's own way out.

## Rules that must always hold
1. Sand moves in whole units, and none is ever created or destroyed.
2. My ruts stay for the whole run, even when I back over them. Only a spinning wheel moves sand, and
   only close to itself.
3. A wheel's grip comes from its load and the ground under it, and it never pulls harder than that.
4. Power goes only to the pairs that I've switched on.
5. I win by reaching the ridge before nightfall, and no other way. Once the run is over, it's over.
6. The trip log tells the truth: wheel turns exceed the distance traveled only by what I spun away.
7. The game is fair. Care gets me across, flooring it digs me in, and rocking can get me out.
8. While I'm in a hole, the screen never tells me to do something that works against its own way out.
9. Advice never drives for me. The same keys at the same moments give the same run, sand and trip log.
10. A driver who minds the gauges and follows the advice reaches the ridge.

## Other rules
- Thrown sand may land in an older rut, and even fill it. Churned ground never looks untouched again.
- For rule 7, it's enough that some way of rocking gets out of each trap, and the odd field may be won
  at a steady throttle.
- The ridge is 116 m from the start, and is the highest ground. Reaching it on the last tick counts.
- The clock stops during the briefing and the trip log, and slows with a terminal that can't keep up.
- The brakes work on every pair that isn't spinning, whether it's on or off, from the tick after it
  stops spinning. With every pair off and the throttle open, the rover coasts.
- The screen says "Stalled" when the rover is under 0.1 m/s and, left alone, won't be going the
  throttle's way that fast a second later. Any other advice comes first.
- The rover digs in at a tick that leaves it under 0.1 m/s, with the brakes off and a pair that's on
  spinning in churned sand. It's then in a hole until it's 3 m nearer the ridge than that spot, or 8 m
  further from it. Digging in after that starts a new hole.
- In a hole, the line begins "Dug in!", unless the brakes are on or every pair is off. Neither of
  those ends the hole, nor does the help or the trip log. Trying again or the next field does.
- A "Dug in!" line asks for one thing: first 4, if a pair is off; then a throttle of 6, which may be
  forward or reverse; and then to keep backing up, keep charging or press r.
- It asks for r once I've backed up by 1, 0.7 or 0.5 m, by turns, or once a swing either way has had
  1.2 seconds and is under 0.3 m/s. But it lets a slow charge go on if that will get out within 15
  seconds. It goes on asking until I change the controls or the hole ends.
- The lander stops the rover 2 m behind the start.
- Crust that's dug into becomes churned sand. Thin sand can be dug down to rock, which can't be dug.
- A wheel can't throw sand onto a pile that's 18 cm above it, so a hole stops getting deeper.
  Spinning each way by turns digs further, to half a meter or so.
- Steep banks slide only beside a wheel that's digging. There's no wind.
- The distance traveled is horizontal, and includes backing up. The log rounds distances up to a
  tenth of a meter.
- A pair that spins against the rover's motion can turn less than the distance traveled. "Spun away"
  is never below 0%.
- Trying again starts on untouched sand. Nothing is saved.
