# Notes

## Open questions
- The spec doesn't say whether thrown sand may land in an older rut. Here it may: "ruts remain" is
  taken to mean that nothing but a spinning wheel reshapes the ground, and that churned ground never
  looks untouched again.

## Rules that must always hold
1. Sand moves in whole units, and none is ever created or destroyed.
2. My ruts stay for the whole run, even when I back over them. Only a spinning wheel moves sand, and
   only close to itself.
3. A wheel's grip comes from its load and the ground under it, and it never pulls harder than that.
4. Power goes only to the pairs that I've switched on.
5. I win by reaching the ridge before nightfall, and no other way. Once the run is over, it's over.
6. The trip log tells the truth: wheel turns exceed the distance traveled only by what I spun away.
7. The game is fair. Care gets me across, flooring it digs me in, and rocking can get me out.
