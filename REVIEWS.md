# Reviews

## 2027-01-09, at da76417

**No new bug was found.** Four known gaps could hurt a player, and are listed for the owner.

### What was tried
- Whole runs of the built program on field 186, in a terminal: wins, a tie between two open games, a
  slower win, a night in winter, the ghost, and v after a win, after a night and twice over.
- Saving into a folder that's new, linked, or has spaces and accents in its name. Starting with no home.
  Best files that were empty, cut short during a run, another field's, oddly named, a folder, a pipe or
  a link. Each that couldn't be read was reported, and the game played on.
- A held key, Ctrl-Z for 20 seconds, resizing, the last field and n, bad options, and every screen at
  195 sizes from 0 by 0 to 1400 by 100. Nothing panicked, and the clock kept its pace.
- Simulated drivers in summer. One who follows the advice arrived from all 11,110 starts, a tenth of a
  meter apart, on ten fields. Reading the "Dug in!" line every 0.4 seconds ended all of about 6,700
  holes before dark. Flooring it won on none of 1,000 fields.

### For the owner to decide
1. **Following the advice can still lose, and more often for a slower player.** Rule 10 says that it
   arrives in summer and autumn. NOTES.md's two autumn fields do fail: night falls in a hole with 26.5 m
   to go on 41937, and 7.9 m on 48710. Its rate of 1 in 25,000 is for a test driver who looks twice a
   second. Here is the same driver at other paces, on fields 0 to 999:

   | Looks every | Too slow for autumn | Too slow for summer |
   |-|-|-|
   | 0.5 s | 0 | 0 |
   | 0.8 s | 4 | 0 |
   | 1 s | 9 | 0 |
   | 1.5 s | 82 | 3 (fields 370, 458 and 611) |

   How quick a player should rule 10 count on?
2. **The "Dug in!" line can keep a player rocking until dark.** On field 281 in summer, drive a steady 5
   until it appears, at 2:48 with 9.0 m to go, and for 4 seconds more. Then do what it says every 0.8
   seconds. Night falls three minutes later, in the same hole. Reading it every 0.4 seconds gets out.
   That was 1 of 1,500 holes at the slower pace. The help has another way out, but the line never says
   that it's time to try it. Should it?
3. **A best that's "not saved" is lost on quitting, even once it could be saved.** Start with an empty
   `186.best`, and win on field 186. Delete the file, as README.md says to, and press b: the warning has
   gone, and the best is still "not saved". Press q, and the folder is empty. Only another win on that
   field would have saved it, as NOTES.md says. Should quitting try once more?
4. **Rocking can bury a rut.** SPEC.md says that ruts remain for the whole run, "including when the rover
   backs over them", and NOTES.md lets thrown sand fill one. It happens in ordinary play. On field 42,
   floor it for 20 seconds: the deepest rut is 185 mm, 107.4 m from the ridge. Follow the line out, and
   that spot is a pile 70 mm high. The deepest rut is now 150 mm, and 0.6 m further on. The ground still
   counts as churned. Is that what SPEC.md means?
