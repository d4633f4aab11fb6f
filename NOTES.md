# Notes

## Rules that must always hold
1. Sand moves in whole units, and none is ever created or destroyed.
2. Rolling over a rut leaves it as it was, for the whole run, even when I back over it. Only a spinning
   wheel moves sand, and only close to itself.
3. A wheel's grip comes from its load and the ground under it, and it never pulls harder than that.
4. Power goes only to the pairs that I've switched on.
5. I win by reaching the ridge before nightfall, and no other way. Once the run is over, it's over.
6. The trip log tells the truth: wheel turns exceed the distance traveled only by what I spun away.
7. The game is fair. In every season, care gets me across and flooring it digs me in. Rocking can get
   me out.
8. While I'm in a hole, the screen never tells me to do something that works against its own way out.
9. Only my keys drive. The same keys at the same moments give the same rover, sand, advice and trip log
   until night falls, in any season and with or without a ghost. Saved ghosts drive as they did.
10. A driver who minds the gauges and follows the advice, looking twice a second, reaches the ridge in
    summer, and in autumn on all but the odd field.
11. A best is a run that I really drove to the ridge, from the usual start. One that can be saved is never
    lost, even on quitting, with two games open at once, or with one killed while saving. No save
    overwrites a faster best or an unreadable one.
12. Nothing I press buys a run more daylight than it began with.
13. The field is the same wherever I start on it, and putting the rover there moves no sand.
14. A stalled terminal never costs me over 2 seconds of daylight, and a slower link never makes the clock
    run faster. A stall begins when the game's own terminal stops taking output.

## Other rules

### Driving and sand
- For rule 7, it's enough that some way of rocking gets out of each trap, even if the odd hole beats
  both the line and the help. The odd field may be won at a steady throttle, and flooring it may get
  there from a start that's past most of the sand.
- The ridge is the highest ground. Reaching it on the last tick counts.
- The lander stops the rover 2 m behind the usual start.
- The brakes work on every pair that isn't spinning, whether it's on or off, from the tick after it
  stops spinning. With every pair off and the throttle open, the rover coasts.
- Every run starts on untouched sand.
- A pair's motor pulls less as it speeds up. A spinning pair drops its sand half a meter behind its spin,
  and a rut or a pile of 3 cm counts as churned.
- Crust that's dug into becomes churned sand. Thin sand can be dug down to rock, which can't be dug.
- A wheel can't throw sand onto a pile that's 18 cm above it, so a hole stops getting deeper.
  Spinning each way by turns digs further, to half a meter or so.
- Steep banks slide only beside a wheel that's digging. There's no wind.

### Holes and advice
- The screen says "Stalled" when the rover is under 0.1 m/s and, left alone, won't be going the
  throttle's way that fast a second later. Any other advice comes first.
- The rover digs in at a tick that leaves it under 0.1 m/s, with the brakes off and a pair that's on
  spinning in churned sand. Digging in after a hole has ended starts a new one.
- In a hole, the line begins "Dug in!", unless the brakes are on or every pair is off. Neither of
  those ends the hole, nor does the help or the trip log. Starting another run does.
- A "Dug in!" line asks for one thing: first 4, if a pair is off; then a throttle of 6, which may be
  forward or reverse; and then to keep backing up, keep charging or press r.
- It asks for r once I've backed up by 1, 0.7 or 0.5 m, by turns, or once a swing either way has had
  1.2 seconds and is under 0.3 m/s. But it lets a slow charge go on if that will get out within 15
  seconds. It goes on asking until I change the controls or the hole ends.
- A hole's 90 seconds before "Still stuck?" include time on the brakes or with every pair off, and not
  time with the clock stopped. Each new hole counts from zero. The line still asks for the same thing.
- The line needn't guide the harder way out of a hole. Rule 8 is about the line's own way out.

### Screens and keys
- The clock stops during the briefing, the help, the trip log and the list of bests.
- Night falls at 21:00 in summer, 18:00 in autumn and 16:30 in winter.
- The season changes only by s, which starts a new run. The help page is never the opening briefing,
  even before the rover has moved.
- When v would start at or behind the usual start, it does just what t does. Every other way to start
  uses the usual start.
- A run from further along has no gap to the ghost, and its log says where it started and "Not timed".
  It stays practice even if I back up to the usual start. The header's track stands for the whole field.
- The distance traveled is horizontal, and includes backing up. The log rounds distances up to a
  tenth of a meter.
- A pair that spins against the rover's motion can turn less than the distance traveled. "Spun away"
  is never below 0%.
- The notice to enlarge the terminal is whole wherever there are 21 columns and 2 rows.

### Bests and the ghost
- A win is compared with the best as it is when I arrive, even if another game has only just set it.
  A tie keeps the older one. The ghost is the best as it was when the run began.
- Each later win on a field tries again to save a best that's "not saved". A save waits up to 5 seconds
  for another game's, and then gives up.
- A signal that ends the game, such as a closed terminal's, counts as quitting. Quitting says nothing
  about a best if one that's as fast is already on disk, and with nothing unsaved it writes nothing.
- The briefing, the log and the list of bests say which field's best can't be read, whichever field
  I'm on.
- The ghost drives on sand of its own, so it sinks where I sank then, and not in today's ruts.
- The gap to the ghost is along the field, and is rounded up to a tenth of a meter. Under 0.1 m, it's
  "Level with your best".
