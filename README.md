# Six Wheels in Soft Sand

Drive a rover across the dunes of Mars to a sunny ridge before nightfall, in a terminal. Wheels
that pull harder than they grip will spin, scoop sand from beneath themselves and pile it behind, so
impatience digs a trap.

    stet build
    tmp/main                    # a field at random, in summer
    tmp/main --field 42         # the same field every time
    tmp/main --season winter    # a shorter afternoon

The afternoon lasts six minutes in summer, four in autumn and three in winter, and it's dark at 21:00,
18:00 and 16:30. Nothing else differs.

It's best in color, at 80 by 24 or larger. Below that, the briefing, the help, the log and the list of
bests have "Enlarge to 80 by 24." on their top row, and the keys work as usual.

While you drive at 80 by 24, the game sends about 450 KB a second, and at any size it sends at least 16
KB. On a slower link it slows down, clock and all. If the terminal stops taking output, the afternoon,
the rover and the ghost wait, with at most 2 seconds unseen. When it comes back, the run carries on by
itself, so press ? or l meanwhile if you want it paused. The game can't tell while something in between,
such as ssh or tmux, is still taking its output for you.

## Playing

| Key | What it does |
|-|-|
| → ← (or ↑ ↓, or d a) | More or less throttle. Below zero is reverse |
| Space | Zero throttle, which puts the brakes on |
| r | Reverse the throttle, for rocking |
| 1 2 3 | Switch the rear, middle or front pair on or off |
| 4 | Switch every pair on |
| l | The trip log. There, ← → look along the ground, t tries again and n goes to the next field |
| v | In the trip log, start this field again 5 m before the marker |
| s | The next season. It works on the opening briefing, and in the trip log, where it starts the field over |
| b | Your bests, from the same two screens. There, ↑ ↓ choose, enter starts that field and escape goes back |
| ? (or p) | Pause, and show the help |
| q | Quit |

Each pair has a gauge, with its pull as a solid bar inside a shaded one for its grip. The numbers
are newtons. Ease off when it turns yellow. The pairs that are on share the power equally, so when
one is in a pocket of pale drift, switch it off and the others can pull harder. A climb takes weight,
and so grip, off the front pair.

If you're dug in, ignore the gauges and do what the "Dug in!" line says. It has you switch every pair
on and set the throttle to 6, and then tells you when to press r, to back up and to charge. Rolling
packs churned sand, and spinning loosens it again. The usual advice returns once you're 3 m past where
you dug in, or 8 m short of it.

If that fails, leave the line. The harder holes can take a minute or two: back up at 7, for as much as
a meter, and then charge, by turns within the gauges and at 6. The help says so too, and once a hole has
lasted 90 seconds, the line ends with "Still stuck? Press ? for another way."

The trip log sets the distance traveled beside each pair's turns, marks churned ground on a profile
of the field, and shows the ruts and piles close up. "Spun away" is a net figure: it's how far a pair's
turns exceed the distance traveled, so slip against the rover's motion can offset slip with it.

The log's marker, `v`, opens on your deepest rut, or on the rover if there's none. Press v to start
again 5 m before it, at noon and on untouched sand. You never start nearer the ridge than 5 m, or behind
the usual start. A run from further along is practice: it has no ghost and can't be a best, and its log
says how far out you began.

## Bests and the ghost

Each field keeps your fastest win from the usual start, in any season. From the next run on, a pale,
shaded ghost repeats it, and the dashboard says how far ahead of it or behind it you are.

A best is saved the moment you arrive, in a file such as `186.best` for field 186. The folder is
`$XDG_DATA_HOME/six-wheels` if that variable is set, or else `%LOCALAPPDATA%\six-wheels`, or else
`~/.local/share/six-wheels`. The game makes that folder at your first win, and touches no other files.

If a best can't be saved, it's marked "not saved", and counts until you quit. If a file can't be read,
the game says so and leaves it alone, and saves no best for that field until you move or delete it.
Quitting tries once more to save every "not saved" best. For each that still fails, it prints a line such
as "six-wheels: couldn't save the best for field 186" on standard error. The exit status is the same.

## What's proved

The game moves in ticks, 50 to a second, and the proofs are about what a tick does. They don't cover the
keys, what's drawn on the screen, how a field is laid out, or that a tick never crashes. Nor do they
show that the game is fair (rules 7 and 10). Those are only tested. The numbers below are those of the
rules in NOTES.md.

For the sand and the driving:

1. Sand is counted in whole units, and its total never changes.
2. Sand moves only within about a meter of a spinning pair. Elsewhere the ground stays as it is, except
   that rolling may pack churned sand. A pair scoops from beneath itself, and the sand lands half a meter
   away, on the side away from its spin. That can fill in an older rut. But a rut or a pile of 3 cm
   counts as churned, and stays marked as churned for the whole run. That a pair scoops at all, how
   fast, and how banks then slide are only tested.
3. A pair's grip comes from its own load and the ground under it, and it never drives or brakes harder
   than that. It starts to spin exactly when its motor pulls harder. The loads add up to the rover's
   weight, and more load never gives less grip. Rock grips best, and churned sand worst. The rover's
   speed changes only by its wheels, the slope and the ground's drag, or by meeting an end of the field.
   How the weight is shared out, the slope that a pair feels, and the figures for each kind of ground
   are only tested.
4. A pair that's off has no pull, never starts to spin, and can only spin down. The pairs that are on
   share all the power equally, though each motor pulls less as it speeds up. A tick uses the controls
   as you set them, and doesn't change them.
5. A run ends just when the rover reaches the ridge, 116 m from the usual start, or when the season's
   six, four or three minutes are up. After that, a tick changes nothing.
6. The distance traveled starts at zero and is exact, backing up included. A pair's turns differ from it
   by no more than that pair slipped. How fast a pair spins up is only tested.

For the advice:

8. A run starts in no hole. A hole lasts until the rover is 3 m past where it dug in, or 8 m short of
   it. The advice is about getting out just while you're in one, unless the brakes are on or every pair
   is off. It asks for 4 if a pair is off, and otherwise for a throttle of 6, either way, if that isn't
   set. It keeps asking for a key until you change the controls or the hole ends. Each hole counts every
   tick from zero, and that advice points to the help just when the count has reached 90 seconds. When a
   hole begins, when it's time to press r, the wording, and that the advice gets you out are only tested.
9. A tick moves the rover and the sand by the controls alone, whatever the advice is.
   The ghost and the season make no difference to the rover, the sand or a hole, and the advice doesn't
   depend on the season or the time. Every tick's controls are recorded, and the ghost drives by such
   a record under the same rules as you. That it repeats this field's best from start to finish, in
   step with your clock, is only tested.

For seasons, bests and the ghost:

11. Reaching the ridge counts as a win just once, and only for a run from the usual start, which has
    traveled at least 116 m. The win has that run's time, season and controls. What's written for it
    reads back the same, and never as another field's. Between a win and a field's best, the game
    keeps the faster, or the older in a tie, and never picks a win over a file that it finds damaged.
    Nothing but saving a best can change a file, and the last try on quitting saves nothing unless a best
    is "not saved". It's only tested that the chosen best reaches the disk, that two games or a kill can't
    spoil it, and that one that's "not saved" lasts from run to run.
12. A run's season never changes, and its clock never goes back.

For starting further along:

13. Starting before a place puts the rover 5 m before it, but between 5 and 116 m from the ridge. It's
    noon on the same field in the same season, and the sand is untouched. The rover is at rest and in no
    hole, with the brakes on and every pair on. A run has a ghost just when it's from the usual start
    and the game knows of a best for the field. That v starts from the place that the marker shows, and
    that the brakes then hold, are only tested.

## What's only tested

- The trip log. Its distances, turns and percentages are compared with a separate tally of generated
  drives. Its bars, marks, summary and close-up are tested on examples.
- The dashboard. Each pair's panel is compared with that pair's state after generated drives. The
  header, the advice and the scene are tested on examples. On generated fields, a rover that's getting
  nowhere always gets some advice.
- Holes. On generated drives, the line begins "Dug in!" from the tick when the rover digs in, and
  doesn't say to keep going for 17 seconds at under 0.3 m/s. The brakes, the help and the log don't end
  a hole, and starting over does.
- Starting further along. On generated fields, the brakes hold at every tenth of a meter, and from
  generated starts a careful driver arrives in winter, and one who follows the advice in autumn. That a
  run from the usual start is unchanged is tested on examples, such as an old saved best.
- Each key, and that a pause or the end of the run leaves the run as it was. No key buys more daylight,
  except by starting a fresh run.
- The notice to enlarge the terminal, at generated sizes.
- Stalled and slow terminals (rule 14), on a simulated link, with generated sizes, colors and throttles.
  One stall is tested on a real terminal.
- Saving, on a simulated disk: games that save at once, a kill, a power cut, a full disk, a signal
  during a save, and a file that's cut short or has any bit changed. A checksum finds damage. It
  wouldn't stop a forgery.
- That quitting saves or reports each "not saved" best (rule 11), with generated wins and files.
- How a win compares with the best, against a list of every win in two games. The list of bests and
  the wording are tested on examples.
- The ghost. On generated fields, it's where the rover was at every tick. In generated scenes, it's
  drawn only over the sky. A best holds just the controls, so a change to the dunes or the driving
  would send saved ghosts astray, and a test of one saved file watches for that.
- Fairness (rules 7 and 10). On generated fields, a careful driver arrives in every season, and flooring
  it does in none. One who follows the advice, looking twice a second, arrives in summer and autumn,
  though a wider search found that about 1 autumn run in 25,000 is too slow, as on field 41937. Nothing
  is promised to a slower player. Looking once a second, it's about 1 in 100, and looking every 1.5
  seconds loses field 370 even in summer. One who looks twice a second and keeps every gauge out of the
  yellow runs out of daylight in autumn on about 4 fields in 10,000. On three fields in autumn, no
  steady throttle gets across, though on about one field in a hundred, a steady 5 does.
- Rocking (rule 7), where getting out means getting 3 m further on.
  - On four fields, reading the line every 0.4 seconds and doing just what it says gets out within 90
    seconds, from at least 95% of the holes that were dug for 4 seconds and 95% of those dug for 20,
    whichever pairs dug them.
  - On three fields, rocking near half throttle gets out of a trap dug for 4 seconds from any meter of
    the way.
  - On two fields, the advice above for the harder holes gets out within 90 seconds, after 20 seconds at
    full throttle from any meter of the way. On other fields it sometimes doesn't.
  - On generated fields, traps are dug for up to a minute, forward, backward, by one pair and by
    thrashing. A search finds some way of rocking that gets out of each within 90 seconds. That shows
    that there's a way out, and not that a player will find it before dark.

## Where things are

| In src/ | What they have |
|-|-|
| units, ground, field, dunes | The sand, and how a field is laid out |
| suspension, controls, wheel, rover, season, trip | The rover, and one run |
| recording, win, ghost | A run's controls, a run that arrived, and its replay |
| best_files, bests | The bests on disk, and those that this game knows of |
| hole | Whether the rover is dug in, and what to do now to get out |
| picture, camera, landscape, scene | The view from the side |
| dashboard, advice, trip_log, briefing, best_lines, best_list | The rest of what's on the screen |
| app, view, pace, main | The screens, the keys and the terminal |
