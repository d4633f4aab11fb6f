# Reviews

## 2027-01-09, at da76417

**No new bug was found.** Four known gaps could hurt a player, and are listed for the owner.

### What was tried
- Whole runs of the built program on field 186, in a terminal: wins, a tie between two open games, a
  slower win, a night in winter, the ghost, and v after a win, after a night and twice over.
- Saving into a folder that's new, linked, or has spaces and accents in its name. Starting with no home.
  Best files that were empty, cut short during a run, another field's, oddly named, a folder, a pipe or
  a link. Each that couldn't be read was reported, and the game played on.
- A held key, Ctrl-Z for 20 seconds, resizing, the last field and n, bad options, and every screen at
  195 sizes from 0 by 0 to 1400 by 100. Nothing panicked, and the clock kept its pace.
- Simulated drivers in summer. One who follows the advice arrived from all 11,110 starts, a tenth of a
  meter apart, on ten fields. Reading the "Dug in!" line every 0.4 seconds ended all of about 6,700
  holes before dark. Flooring it won on none of 1,000 fields.

### For the owner to decide
1. **Following the advice can still lose, and more often for a slower player.** Rule 10 says that it
   arrives in summer and autumn. NOTES.md's two autumn fields do fail: night falls in a hole with 26.5 m
   to go on 41937, and 7.9 m on 48710. Its rate of 1 in 25,000 is for a test driver who looks twice a
   second. Here is the same driver at other paces, on fields 0 to 999:

   | Looks every | Too slow for autumn | Too slow for summer |
   |-|-|-|
   | 0.5 s | 0 | 0 |
   | 0.8 s | 4 | 0 |
   | 1 s | 9 | 0 |
   | 1.5 s | 82 | 3 (fields 370, 458 and 611) |

   How quick a player should rule 10 count on?
2. **The "Dug in!" line can keep a player rocking until dark.** On field 281 in summer, drive a steady 5
   until it appears, at 2:48 with 9.0 m to go, and for 4 seconds more. Then do what it says every 0.8
   seconds. Night falls three minutes later, in the same hole. Reading it every 0.4 seconds gets out.
   That was 1 of 1,500 holes at the slower pace. The help has another way out, but the line never says
   that it's time to try it. Should it?
3. **A best that's "not saved" is lost on quitting, even once it could be saved.** Start with an empty
   `186.best`, and win on field 186. Delete the file, as README.md says to, and press b: the warning has
   gone, and the best is still "not saved". Press q, and the folder is empty. Only another win on that
   field would have saved it, as NOTES.md says. Should quitting try once more?
4. **Rocking can bury a rut.** SPEC.md says that ruts remain for the whole run, "including when the rover
   backs over them", and NOTES.md lets thrown sand fill one. It happens in ordinary play. On field 42,
   floor it for 20 seconds: the deepest rut is 185 mm, 107.4 m from the ridge. Follow the line out, and
   that spot is a pile 70 mm high. The deepest rut is now 150 mm, and 0.6 m further on. The ground still
   counts as churned. Is that what SPEC.md means?

## 2027-01-09, a second review, at 4e39408

**One bug was found.** One more gap is listed for the owner, and the four above are still open.

### Bug: when the terminal stalls, the afternoon runs on unseen, and can't be paused
- **Input.** Run `tmp/main --field 186 --season winter` on a pseudo-terminal of 80 by 24, with
  `COLORTERM=truecolor`. Type enter and `ddddd`. After 2 seconds stop reading its output, as when an ssh
  link hangs. Type `l` 3 seconds later. After 3 more minutes, read again.
- **Right answer.** It's still a few minutes past noon, and the log is open. README.md says "On a slower
  link it slows down, clock and all". NOTES.md says that the clock "slows with a terminal that can't
  keep up", and stops in the trip log.
- **What it did.** "Night fell with 6.6 m to go." The rover drove on at forward 5 for the whole
  afternoon, and the run was lost. Neither `?` nor space, in place of `l`, stopped it either.
- **A link that's only slow has it too.** Down to about 50 KB a second the clock slows, as promised.
  Below that it speeds up again, while the screen is redrawn less and less. These are 40 seconds at
  forward 5, with the output read at a fixed rate:

  | Read at | Frames a second | Seconds of the afternoon used |
  |-|-|-|
  | full speed | 25 | 40 |
  | 100 KB/s | 5 | 8 |
  | 50 KB/s | 3 | 5 |
  | 25 KB/s | 1 | 18 |
  | 12 KB/s | 0.5 | 30 |
  | 7 KB/s | 0.3 | 34 |
  | not at all | 0 | 39 |

### What else was tried
- The built program with six other settings of TERM and color, with signals, a closed terminal, a
  paste, the mouse, and 1,500 restarts in a row. It always ended, and its memory didn't grow.
- 10,000 saved bests. It starts in under half a second and keeps its pace, and the list works by End,
  Page Up, the wheel and a click.
- Real wins beside a dead game's half-written file (saved), with another game's lock held (marked "not
  saved", as NOTES.md says), and on a stalled terminal that was then closed (saved).
- In simulation, the careful driver was in time for winter on all of 100,000 fields. Of every steady
  throttle with every choice of pairs, on 1,000 fields, only 5 with all on ever won, 6 times. In 20,000
  random afternoons nothing panicked, no sand was lost, and the brakes always brought the rover to rest.
- The "grip to spare" line, on 100 fields. It can name a pair that then spins, as at 405 N against a
  grip of 330. But where the rover had been holding, obeying it never dug in within 5 seconds.

### For the owner to decide
5. **Both of the game's ways out can fail in the same hole.** README.md says that the help's way
   "sometimes doesn't" work, and this is how often. On fields 0 to 999 in summer, flooring it for 20
   seconds from starts 2 m apart dug 42,275 holes. A minute of following the line, every 0.4 seconds,
   left 887. The tests' driver for the help's way was still in 30 of those at nightfall. One is on
   field 182, starting 97.0 m from the ridge. Is 1 hole in 1,400 good enough for rule 7?
