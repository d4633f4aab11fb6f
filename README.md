# Six Wheels in Soft Sand

Drive a rover across the dunes of Mars to a sunny ridge before nightfall, in a terminal. The
afternoon lasts four minutes. Wheels that pull harder than they grip will spin, scoop sand from
beneath themselves and pile it behind, so impatience digs a trap.

    stet build
    tmp/main               # a field at random
    tmp/main --field 42    # the same field every time

It's best in color, at 80 by 24 or larger.

## Playing

| Key | What it does |
|-|-|
| → ← (or ↑ ↓, or d a) | More or less throttle. Below zero is reverse |
| Space | Zero throttle, which puts the brakes on |
| r | Reverse the throttle, for rocking |
| 1 2 3 | Switch the rear, middle or front pair on or off |
| 4 | Switch every pair on |
| l | The trip log. There, ← → look along the ground, t tries again and n goes to the next field |
| ? (or p) | Pause, and show the help |
| q | Quit |

Each pair has a gauge, with its pull as a solid bar inside a shaded one for its grip. The numbers
are newtons. Ease off when it turns yellow. The pairs that are on share the power equally, so when
one is in a pocket of pale drift, switch it off and the others can pull harder. A climb takes weight,
and so grip, off the front pair.

If you're dug in, set the throttle near 5 and press r to back up, and r again to charge. Rolling
packs churned sand, and spinning loosens it again. A deep hole on a climb takes more, and up to a
minute or two: back up at 7, for as much as a meter, and then charge, by turns within the gauges and
at 6.

The trip log sets the distance traveled beside each pair's turns, marks churned ground on a profile
of the field, and shows the ruts and piles close up.

## What's proved

These hold for every tick of the simulation that finishes. That a tick never panics is only tested.

- Sand is counted in whole units, and its total never changes.
- Sand moves only within about a meter of a spinning pair. With none spinning, every rut stays just as
  it is, in either direction. A column's count of the sand that has come and gone, which is what
  marks it as churned, never goes down.
- The loads on the pairs add up to the rover's weight. More load never gives less grip, and no ground
  grips better than rock or worse than churned sand.
- A pair never drives harder than its grip. One that's holding starts to spin exactly when its motor
  pulls harder than the grip from its own load and the ground under it.
- A pair that's off has no pull and never starts to spin. The pairs that are on get all the power.
- The odometer is exact, and a pair that isn't spinning turns by just the distance traveled.
- A run is won exactly when the rover reaches the ridge. Each tick uses up daylight, and after the
  ridge or nightfall a tick changes nothing.

## What's only tested

- How a slope shares out the load, the rover's motion and brakes, where scooped sand lands, and how
  far a spinning pair turns.
- Fairness. On generated fields, a careful driver and one who follows the advice both arrive, and
  flooring it doesn't. On three fields, no steady throttle gets across, and rocking escapes a trap
  dug at any meter of the way.
- The keys and everything on the screen, including the trip log's figures.

## Where things are

| In src/ | What they have |
|-|-|
| units, ground, field, dunes | The sand, and how a field is laid out |
| suspension, controls, wheel, rover, trip | The rover, and one run |
| picture, camera, landscape, scene | The view from the side |
| dashboard, advice, trip_log, briefing | The rest of what's on the screen |
| app, view, main | The screens, the keys and the terminal |
