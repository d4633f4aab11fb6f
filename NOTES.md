# Notes

## Open questions
- Should rule 16 cover output that ssh, or anything else in between, has taken but not delivered? For now,
  a stall begins when the game's own terminal stops taking output. Seeing further would mean asking the
  terminal to answer as the game runs, and a late answer can land in the shell after quitting.

## Rules that must always hold
1. Sand moves in whole units, and none is ever created or destroyed.
2. Rolling over a rut leaves it as it was, for the whole run, even when I back over it. Only a spinning
   wheel moves sand, and only close to itself.
3. A wheel's grip comes from its load and the ground under it, and it never pulls harder than that.
4. Power goes only to the pairs that I've switched on.
5. I win by reaching the ridge before nightfall, and no other way. Once the run is over, it's over.
6. The trip log tells the truth: wheel turns exceed the distance traveled only by what I spun away.
7. The game is fair. In every season, care gets me across and flooring it digs me in. Rocking can get
   me out.
8. While I'm in a hole, the screen never tells me to do something that works against its own way out.
9. Advice never drives for me. The same keys at the same moments give the same run, sand and trip log,
   and saved ghosts drive as they did.
10. A driver who minds the gauges and follows the advice, looking twice a second, reaches the ridge in
    summer, and in autumn on all but the odd field.
11. A best is a run that I really drove to the ridge, from the usual start. It's never lost or replaced
    by a slower one, even with two games open at once, or one killed while saving.
12. The ghost leaves no mark. With or without it, and in any season, the same keys at the same moments
    give the same rover, sand and advice until night falls.
13. Nothing I press buys a run more daylight than it began with.
14. The field is the same wherever I start on it, and putting the rover there moves no sand.
15. A run from the usual start goes exactly as it did before I could start anywhere else.
16. A stalled terminal never costs me over 2 seconds of daylight, and a slower link never makes the clock
    run faster.
17. Quitting never loses a best that can be saved, nor overwrites a faster or unreadable one.

## Other rules
- Thrown sand may land in an older rut, and even bury it. Churned ground never looks untouched again.
- For rule 7, it's enough that some way of rocking gets out of each trap, even if the odd hole beats
  both the line and the help. The odd field may be won at a steady throttle, and flooring it may get
  there from a start that's past most of the sand.
- The ridge is 116 m from the usual start, and is the highest ground. Reaching it on the last tick counts.
- In the trip log, v starts a new run 5 m before the marker, but never nearer the ridge than 5 m. At or
  behind the usual start, it does just what t does. Every other way to start uses the usual start.
- A run from further along is never a best. It has no ghost and no gap, and its log says where it started
  and "Not timed". That's so even if I back up to the usual start. The header's track still stands for
  the whole field.
- The clock stops during the briefing, the help, the trip log and the list of bests.
- The notice to enlarge the terminal is whole wherever there are 21 columns and 2 rows.
- The brakes work on every pair that isn't spinning, whether it's on or off, from the tick after it
  stops spinning. With every pair off and the throttle open, the rover coasts.
- The screen says "Stalled" when the rover is under 0.1 m/s and, left alone, won't be going the
  throttle's way that fast a second later. Any other advice comes first.
- The rover digs in at a tick that leaves it under 0.1 m/s, with the brakes off and a pair that's on
  spinning in churned sand. It's then in a hole until it's 3 m nearer the ridge than that spot, or 8 m
  further from it. Digging in after that starts a new hole.
- In a hole, the line begins "Dug in!", unless the brakes are on or every pair is off. Neither of
  those ends the hole, nor does the help or the trip log. Starting another run does.
- A "Dug in!" line asks for one thing: first 4, if a pair is off; then a throttle of 6, which may be
  forward or reverse; and then to keep backing up, keep charging or press r.
- It asks for r once I've backed up by 1, 0.7 or 0.5 m, by turns, or once a swing either way has had
  1.2 seconds and is under 0.3 m/s. But it lets a slow charge go on if that will get out within 15
  seconds. It goes on asking until I change the controls or the hole ends.
- A hole's 90 seconds before "Still stuck?" include time on the brakes or with every pair off, and not
  time with the clock stopped. Each new hole counts from zero. What the line asks for doesn't change.
- The line needn't guide the harder way out of a hole. Rule 8 is about the line's own way out.
- The lander stops the rover 2 m behind the usual start.
- Crust that's dug into becomes churned sand. Thin sand can be dug down to rock, which can't be dug.
- A wheel can't throw sand onto a pile that's 18 cm above it, so a hole stops getting deeper.
  Spinning each way by turns digs further, to half a meter or so.
- Steep banks slide only beside a wheel that's digging. There's no wind.
- The distance traveled is horizontal, and includes backing up. The log rounds distances up to a
  tenth of a meter.
- A pair that spins against the rover's motion can turn less than the distance traveled. "Spun away"
  is never below 0%.
- Every run starts on untouched sand. Only bests are saved, and the game touches no other files.
- The season changes only by s, on the opening briefing or in the trip log, and that starts a new run.
  The help page is never the opening briefing, even before the rover has moved.
- Each field has one best, which is my fastest win there from the usual start, in any season. A tie keeps
  the older one. It's saved the moment I arrive.
- A win is compared with the best as it is when I arrive, even if another game has only just set it.
  The ghost is the best as it was when the run began.
- A best that can't be saved counts until I quit, and is marked "not saved". Each later win on that
  field tries to save it again, and so does quitting. A save waits up to 5 seconds for another game's,
  and then gives up.
- A signal that ends the game, such as a closed terminal's, counts as quitting. Quitting says nothing
  about a best if one that's as fast is already on disk, and with nothing unsaved it writes nothing.
- Saved data that can't be read is left as it is, so no best can be saved for that field until I remove
  it. The briefing, the log and the list of bests say which field it is, whichever field I'm on.
- The ghost drives on sand of its own, so it sinks where I sank then, and not in today's ruts.
- The gap to the ghost is along the field, and is rounded up to a tenth of a meter. Under 0.1 m, it's
  "Level with your best".
