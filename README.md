# Six Wheels in Soft Sand

Drive a rover across the dunes of Mars to a sunny ridge before nightfall, in a terminal. Wheels
that pull harder than they grip will spin, scoop sand from beneath themselves and pile it behind, so
impatience digs a trap.

    stet build
    tmp/main                    # a field at random, in summer
    tmp/main --field 42         # the same field every time
    tmp/main --season winter    # a shorter afternoon

The afternoon lasts six minutes in summer, four in autumn and three in winter, and it's dark at 21:00,
18:00 and 16:30. Nothing else differs.

It's best in color, at 80 by 24 or larger. While you drive at 80 by 24, the game sends about 450 KB a
second. On a slower link it slows down, clock and all.

## Playing

| Key | What it does |
|-|-|
| → ← (or ↑ ↓, or d a) | More or less throttle. Below zero is reverse |
| Space | Zero throttle, which puts the brakes on |
| r | Reverse the throttle, for rocking |
| 1 2 3 | Switch the rear, middle or front pair on or off |
| 4 | Switch every pair on |
| l | The trip log. There, ← → look along the ground, t tries again and n goes to the next field |
| v | In the trip log, start this field again 5 m before the marker |
| s | The next season. It works on the opening briefing, and in the trip log, where it starts the field over |
| b | Your bests, from the same two screens. There, ↑ ↓ choose, enter starts that field and escape goes back |
| ? (or p) | Pause, and show the help |
| q | Quit |

Each pair has a gauge, with its pull as a solid bar inside a shaded one for its grip. The numbers
are newtons. Ease off when it turns yellow. The pairs that are on share the power equally, so when
one is in a pocket of pale drift, switch it off and the others can pull harder. A climb takes weight,
and so grip, off the front pair.

If you're dug in, ignore the gauges and do what the "Dug in!" line says. It has you switch every pair
on and set the throttle to 6, and then tells you when to press r, to back up and to charge. Rolling
packs churned sand, and spinning loosens it again. The usual advice returns once you're 3 m past where
you dug in, or 8 m short of it.

If that fails, leave the line. The harder holes can take a minute or two: back up at 7, for as much as
a meter, and then charge, by turns within the gauges and at 6.

The trip log sets the distance traveled beside each pair's turns, marks churned ground on a profile
of the field, and shows the ruts and piles close up. "Spun away" is a net figure: it's how far a pair's
turns exceed the distance traveled, so slip against the rover's motion can offset slip with it.

The log's marker, `v`, opens on your deepest rut, or on the rover if there's none. Press v to start
again 5 m before it, at noon and on untouched sand. You never start nearer the ridge than 5 m, or behind
the usual start. A run from further along is practice: it has no ghost and can't be a best, and its log
says how far out you began.

## Bests and the ghost

Each field keeps your fastest win from the usual start, in any season. From the next run on, a pale,
shaded ghost repeats it, and the dashboard says how far ahead of it or behind it you are.

A best is saved the moment you arrive, in a file such as `186.best` for field 186. The folder is
`$XDG_DATA_HOME/six-wheels` if that variable is set, or else `%LOCALAPPDATA%\six-wheels`, or else
`~/.local/share/six-wheels`. The game makes that folder at your first win, and touches no other files.

If a best can't be saved, it's marked "not saved", and counts until you quit. If a file can't be read,
the game says so and leaves it alone, and saves no best for that field until you move or delete it.

## What's proved

These hold for every tick of the simulation that finishes. That a tick never panics is only tested.
The numbers are those of the rules in NOTES.md.

1. Sand is counted in whole units, and its total never changes.
2. Sand moves only in columns whose middles are within 1.05 m of a spinning pair. Everywhere else, a
   column keeps its depth and its kind of ground, except that a pair that rolls over churned sand may
   pack it. A rut or a pile of 3 cm counts as churned, and ground that has been churned always shows
   as churned sand, packed sand or bare rock. A pair scoops from within 20 cm of the column that
   it's on, and the sand lands half a meter from that column, on the side away from its spin. So a
   spinning pair can fill in an older rut, which then shows only as churned ground. That a pair
   scoops at all, how fast, and how banks then slide are only tested.
3. A pair's grip is worked out from its own load and the ground under it. The loads add up to the
   rover's weight, more load never gives less grip, and no ground grips better than rock or worse than
   churned sand. Driving, spinning and braking together never take more than a pair's grip. One that's
   holding starts to spin exactly when its motor pulls harder than that. The body's speed changes by
   just those forces, the slope, rolling resistance and plowing, and it moves at that speed unless an
   end of the field stops it. How the load is shared out, the slope that a pair feels, and how much
   grip and resistance each kind of ground gives are only tested.
4. A pair that's off has no pull, never starts to spin, and can only spin down. The pairs that are on
   share all the power equally. A tick uses the controls as they were set, and doesn't change them.
5. A run is won exactly when the rover reaches the ridge, 116 m from the usual start. Each tick uses
   up daylight, and after the ridge or the season's six, four or three minutes of ticks, a tick changes
   nothing.
6. The odometer starts at zero and is exact, backing up included. In each tick, a pair turns by the
   rover's movement plus its own slip, so the two differ by no more than it slipped. How fast a pair
   spins up, and what the trip log prints, are only tested.

And these hold for the advice:

8. A hole lasts until the rover is 3 m past where it dug in, or 8 m short of it, and a run starts with
   none. In a hole, the advice is about getting out, unless the brakes are on or every pair is off, and
   outside one it never is. It asks for 4 just when a pair is off, and otherwise for the throttle just
   when that isn't at 6. While the hole lasts and the controls are left alone, a request for a key
   stays. When a hole begins, when it's time to press r, and the words of each line are only tested.
9. A tick moves the rover and the sand by the controls alone, whatever the advice is.

And these for seasons, bests and the ghost:

11. A win is counted just once, on the tick when the rover arrives, with that run's time, season and
    recorded controls. It's counted only if the run began at the usual start, and so has traveled at
    least 116 m. What's written for it reads back the same, and never as another field's. The
    contents worked out for a field's file change only for a faster win, and never if the file can't be
    read. While a game is open, a best that it knows of is only ever replaced by a faster one. Only the
    function that saves a best can change a file. That it writes those contents, and that two games or a
    kill can't spoil them, are only tested.
12. A tick moves the rover and the sand, and follows a hole, in the same way with any ghost and in any
    season. The advice doesn't depend on the season or the time. Each tick's controls are recorded and
    stay so, and a ghost's tick is an ordinary one with the controls recorded for it. That a whole run
    is repeated exactly, in step with your clock, is only tested.
13. A run's season never changes, and its clock never goes back. That a key only ever replaces a run
    with a fresh one is only tested.

And this for starting further along:

14. Starting before a place puts the rover 5 m before it, but between 5 and 116 m from the ridge. It's
    noon on the same field in the same season, and the sand is just as that field is always laid out.
    The rover is at rest and in no hole, with the brakes on and every pair on. A run begins with a ghost
    just when it's from the usual start and the field has a best. That v does this for the place that the
    marker shows, and that the brakes then hold, are only tested.

No claim covers the keys, what's drawn on the screen or the layout of a field.

## What's only tested

- The trip log. Its distances, turns and percentages are compared with a separate tally of generated
  drives. Its bars, marks, summary and close-up are tested on examples.
- The dashboard. Each pair's panel is compared with that pair's state after generated drives. The
  header, the advice and the scene are tested on examples. On generated fields, a rover that's getting
  nowhere always gets some advice.
- Holes. On generated drives, the line begins "Dug in!" from the tick when the rover digs in, and
  doesn't say to keep going for 17 seconds at under 0.3 m/s. The brakes, the help and the log don't end
  a hole, and starting over does.
- Starting further along. On generated fields, the brakes hold at every tenth of a meter, and from
  generated starts a careful driver arrives in winter, and one who follows the advice in autumn. That a
  run from the usual start is unchanged (rule 15) is tested on examples, such as an old saved best.
- Each key, and that a pause or the end of the run leaves the run as it was.
- Saving, on a simulated disk: games that save at once, a kill, a power cut, a full disk, a signal
  during a save, and a file that's cut short or has any bit changed. A checksum finds damage. It
  wouldn't stop a forgery.
- How a win compares with the best, against a list of every win in two games. The list of bests and
  the wording are tested on examples.
- The ghost. On generated fields, it's where the rover was at every tick. In generated scenes, it's
  drawn only over the sky. A best holds just the controls, so a change to the dunes or the driving
  would send saved ghosts astray, and a test of one saved file watches for that.
- Fairness (rules 7 and 10). On generated fields, a careful driver arrives in every season, and
  flooring it does in none. One who follows the advice arrives in summer and autumn, though a wider
  search found that about 1 autumn run in 25,000 is too slow. One who also keeps every gauge out of the
  yellow is slower, and in autumn runs out of daylight on about 4 fields in 10,000. On three fields in
  autumn, no steady throttle gets across, though on about one field in a hundred, a steady 5 does.
- Rocking (rule 7), where getting out means getting 3 m further on.
  - On four fields, reading the line every 0.4 seconds and doing just what it says gets out within 90
    seconds, from at least 95% of the holes that were dug for 4 seconds and 95% of those dug for 20,
    whichever pairs dug them.
  - On three fields, rocking near half throttle gets out of a trap dug for 4 seconds from any meter of
    the way.
  - On two fields, the advice above for the harder holes gets out within 90 seconds, after 20 seconds at
    full throttle from any meter of the way. On other fields it sometimes doesn't.
  - On generated fields, traps are dug for up to a minute, forward, backward, by one pair and by
    thrashing. A search finds some way of rocking that gets out of each within 90 seconds. That shows
    that there's a way out, and not that a player will find it before dark.

## Where things are

| In src/ | What they have |
|-|-|
| units, ground, field, dunes | The sand, and how a field is laid out |
| suspension, controls, wheel, rover, season, trip | The rover, and one run |
| recording, win, ghost | A run's controls, a run that arrived, and its replay |
| best_files, bests | The bests on disk, and those that this game knows of |
| hole | Whether the rover is dug in, and what to do now to get out |
| picture, camera, landscape, scene | The view from the side |
| dashboard, advice, trip_log, briefing, best_lines, best_list | The rest of what's on the screen |
| app, view, main | The screens, the keys and the terminal |
