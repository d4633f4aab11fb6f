# Six Wheels in Soft Sand

In this terminal game, you drive a rover across the dunes of Mars to a sunny ridge before nightfall.
The ridge is 116 m away. Wheels that pull harder than they grip will spin, scoop sand from beneath
themselves and pile it behind, so impatience digs a trap.

## A first run

Build the game with the Stet toolchain, and start it in a terminal of at least 80 by 24. It looks best
in color.

    stet build
    tmp/main --field 42

1. Press enter to leave the briefing. The line above the keys says "The brakes are on. Press → to drive."
2. Press → ten times for full throttle. The wheels spin, and about ten seconds later the line says
   "Dug in! Set the throttle to 6."
3. Press ← four times, and then press r whenever the line asks for it. The rover rocks its way out.
4. Press l to see the rut that you dug, and then t to try again. This time, ease off whenever a gauge
   turns yellow. Press q to quit.

Without `--field`, the game picks a field at random. The afternoon lasts six minutes in summer, four
with `--season autumn` and three with `--season winter`. Nothing else differs between the seasons.

## Playing

| Key | What it does |
|-|-|
| → ← (or ↑ ↓, or d a) | More or less throttle. Below zero is reverse |
| Space | Zero throttle, which puts the brakes on |
| r | Reverse the throttle, for rocking |
| 1 2 3 | Switch the rear, middle or front pair of wheels on or off |
| 4 | Switch every pair on |
| l | The trip log. There, ← → look along the ground, t tries again and n goes to the next field |
| v | In the trip log, start this field again 5 m before the marker |
| s | The next season. It works on the opening briefing, and in the trip log, where it starts the field over |
| b | Your bests, from the same two screens. There, ↑ ↓ choose, enter starts that field and escape goes back |
| ? (or p) | Pause, and show the help |
| q | Quit |

**Grip.** Each pair has a gauge, which shows its pull as a solid bar inside a shaded one for its grip,
both in newtons. The pairs that are on share the power equally. So when one is in a pocket of pale
drift, switch it off, and the others can pull harder. A climb takes weight, and so grip, off the front
pair. Rolling packs churned sand, and spinning loosens it again.

**Holes.** If you're dug in, ignore the gauges and do what the "Dug in!" line says. The usual advice
returns once you're 3 m past where you dug in, or 8 m short of it. After 90 seconds the line adds "Still
stuck?" and points to the help, which has another way: back up at 7, for as much as a meter, and then
charge, by turns within the gauges and at 6.

**The trip log** sets the distance traveled beside each pair's turns, and shows the ruts and piles.
"Spun away" is how far a pair's turns exceed the distance, so slip one way can offset slip the other.
The log's marker opens on your deepest rut, or on the rover if there's none. Press v to practice from
5 m before it, at noon and on untouched sand. You never start nearer the ridge than 5 m, or behind the
usual start. A practice run has no ghost and can't be a best.

**Bests.** Each field keeps your fastest win from the usual start, in any season. From the next run on,
a pale ghost repeats it, and the dashboard says how far ahead or behind you are. A best is saved the
moment you arrive, in a file such as `186.best` for field 186. The folder is `$XDG_DATA_HOME/six-wheels`
if that variable is set, or else `%LOCALAPPDATA%\six-wheels`, or else `~/.local/share/six-wheels`. The
game makes it at your first win, and touches no other files.

## Limits that you may meet

- In a terminal under 80 by 24, every screen but driving asks you to enlarge it. The keys still work.
- Driving at 80 by 24 sends about 450 KB a second, and any size sends at least 16 KB. On a slower link
  the game slows down, clock and all.
- If the terminal stops taking output, the game waits, with at most 2 seconds unseen. It then carries on
  by itself, so press ? or l meanwhile if you want it paused. It can't see a stall while something in
  between, such as ssh or tmux, is still taking its output.
- A best that can't be saved is marked "not saved", and counts until you quit. Quitting tries once more,
  and names each one that still fails on standard error, without changing the exit status.
- If a best's file can't be read, the game says so and leaves it alone. It saves no best for that field
  until you move or delete the file.
- Following the advice doesn't always win. It loses about 1 autumn field in 25,000 if you look twice a
  second, and 1 in 100 if you look once a second. A slower player can lose even in summer, and the odd
  hole beats both ways out.
- Thrown sand can fill in an older rut, though the ground still shows as churned.

## What's proved

The game moves in ticks, 50 to a second. `stet prove` shows that these things hold for every tick that
doesn't crash, whatever the field and the controls.

- The amount of sand never changes. Sand moves only within about a meter of a spinning pair, which
  scoops from beneath itself and throws behind. Once ground is churned, it always counts as churned.
- A pair's grip comes from its load and the ground under it. It never drives or brakes harder than that,
  and it starts to spin just when its motor pulls harder. The loads add up to the rover's weight.
- The pairs that are on share the power equally, and a pair that's off gets none.
- The distance traveled is exact, and a pair's turns differ from it by no more than that pair slipped.
- A run ends just when the rover reaches the ridge or the season's time is up. Its clock never goes back,
  and a tick changes nothing once it's over.
- The advice, the ghost and the season make no difference to how the rover and the sand move.
- A hole lasts until you're 3 m past it or 8 m short of it. Meanwhile the advice is about getting out,
  unless the brakes are on or every pair is off. It doesn't take back a request for a key unless you
  change the controls, and it points to the help from 90 seconds on.
- A practice run starts at noon, at rest and on the same untouched field.
- Only a run from the usual start that reaches the ridge counts as a win, and what's written for it reads
  back the same. A save never picks a win over one that's as fast, or over a file that it finds damaged.
  Nothing but saving a best changes a file.

## What's only tested

`stet test --scripts` tries the rest on examples and on generated fields, drives and keys.

- The tests cover the keys, everything that's drawn or worded, and that the game doesn't crash. The
  log's figures are compared with a separate tally.
- They cover how a field is laid out, how the weight is shared, and how fast a pair spins up and digs.
- Simulated drivers show that the game is fair. Care arrives in every season, flooring it in none, and
  following the advice arrives in summer and autumn.
- They also show when a hole begins and when to press r. The "Dug in!" line gets out of at least 95% of
  the traps on four fields, and a search finds some way of rocking out of every generated trap.
- That a best reaches the disk is tested on a simulated one, with two games at once, kills, power cuts,
  a full disk, damaged files and each way to quit.
- That the ghost repeats your best tick for tick is tested too. A best holds only the controls, so a
  change to the dunes or the driving would send saved ghosts astray, and one saved file watches for that.
- Stalls and slow links are tested on a simulated link, and one stall on a real terminal.

## Where things are

NOTES.md has the rules that a change has to keep. A module's own tests are beside it, in a .tests file.

| In src/ | What they have |
|-|-|
| units, ground, field, dunes | The sand, and how a field is laid out |
| suspension, controls, wheel, rover, season, trip | The rover, and one run |
| hole, advice | Whether the rover is dug in, and what to do now |
| recording, win, ghost, best_files, bests | Wins, their replays and their files |
| picture, camera, landscape, scene | The view from the side |
| dashboard, trip_log, briefing, best_lines, best_list | The rest of what's on the screen |
| palette, text_styles | The colors and styles that the screens share |
| app, view, pace, main | The screens, the keys and the terminal |
| stated | The figures that the claims use |
| rocking.tests | Tests that traps can be escaped |
| playing/ | Tests that play the game by its keys, with a file for each subject |
| testing/, view.fakes, main.fakes | The tests' helpers: a game, drivers, traps, saved wins and fake terminals |

The scripts in test/ run the built program on a real terminal.
