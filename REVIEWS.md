# Reviews

## 2027-01-08, at 39b0e81
**No bug found.** Points below are (latitude, longitude) in degrees, on Earth.

### What was tried
All but the demo went through a separate program that added the package with `stet add`.
- **400,000 legs, each with a limit and a number of decimals, in both directions.** 120,000 had stretches. They favored poles, the equator, equal and opposite latitudes, ends 180° apart, the place where one path parts into two, the largest longitudes, and limits on or beside an end or the reach. Globes ran from 1 mm to 2^61 mm, and from a sphere to the flattest. No call failed.
  - A separate ship, integrated in three dimensions, sailed all but those on the two tiniest globes. Every leg was a shortest path. Ends, headings, reaches, turning points and waypoints agreed to about 2 nanodegrees, beyond what rounding to millimeters allows.
  - Rounded waypoints matched a separate model exactly, and were the same on the way back, apart from the cases in NOTES.md.
- **600 new hard legs and 358 passages against the 320-bit reference.** All were within the rounding that NOTES.md allows.
- **The ticket's cases,** and bad decimals together with an end beyond the limit.
- **Size.** A million parts through both rounded calls took 2 s, and ten million 19 s. The largest Int runs out of memory, and zero parts panics in the caller, both as README.md says.
- **The demo,** with odd and huge numbers, a latitude past a pole, and misspelled or extra words.

### For the owner to decide
None of these breaks a rule in NOTES.md, but each could hurt a planner.
1. **Should a passage keep its limit when it's sailed from waypoint to waypoint?** Take the README's passage from (34.9, 140) to (48.5, -124.8), with a northern limit of 50, in four parts. The shortest path between its waypoints (49.424847072, -177.422927294) and (50, -150.966902921) reaches 50.500692291, which is 56 km beyond the limit. A chart plotter that joins waypoints by shortest paths would steer there. README.md now warns of it.
2. **Should a call warn when the decimals are too few for the passage?** From (49.55, 0) to (49.55, 0.5) is 36 km due east. With a northern limit of 49.6, in two parts, to 0 decimals, the middle point is (49, 0), which is 61 km due south. Keeping to the limit can move a waypoint by almost one in its last decimal, twice what the ticket's "nearest" would. This bears on the two open questions in NOTES.md.

The ticket for limits asked for these two, so they only need a look if that wasn't meant:

3. **A passage may take a detour though an equally short leg keeps the limit.** From (0, 0) to (0, 179.8), with a northern limit of 0, it follows the equator for 20015244445 mm. The leg's southern twin is 15 km shorter, and the answer gives no sign of it.
4. **The way back may be on the other side of the pole.** With a northern limit of 75, the passage from (60, 0) to (60, 180) passes (75, 90), and the way back passes (75, -90). So a way that was checked for land isn't the way home.

## 2027-01-08, at d36cb1c
**No bug found.** This review looked where the one above didn't.

### What was tried
- **The last digit, on far more legs.** 300,000 hard legs and 166,475 passages with stretches went against a separate solver with 113-bit floats. Half of the legs were on globes of 2^60 mm or more, where an ordinary float can't see a millimeter. They had up to about 1,000 parts, and included angles on the seams of the sine table. Every length was rounded as NOTES.md says, and every angle was within 0.5001 nanodegrees, apart from longitudes beside a pole.
- **Every leg in whole degrees on Earth,** up to 180° eastward, with every northern limit in whole degrees that gives it stretches. That's 5.9 million legs and 14 million passages, and no call failed. Mirror images had the same length, and a looser limit never made a passage longer. To a millimeter, a leg's waypoints were evenly spaced, the first and last stretches were shortest paths, and a passage planned again from a third of the way along had two thirds left.
- **Earlier versions.** The demos from before limits (41bfb9d) and before decimals (c55ca7f) still build. The first version gives today's digits for those 300,000 legs, and the second for their reaches and passages too.
- **Other builds.** Both rounded calls gave the same digits natively, as Wasm, as JavaScript and from 20 tasks at once, on 10,000 legs with limits. A third had longitudes near the lowest Int. JavaScript took 80 s, where optimized native code took about 1 s.
- **The README's three examples,** pasted into a new program, print what it says. The one with a limit also passes `stet release`.
- **The demo** refuses a decimal comma, `6.445W`, a typeset minus and a tenth decimal that isn't zero.

### For the owner to decide
These follow from gaps that README.md or NOTES.md names, and break no rule. The numbers go on from the list above.

5. **Should the README send a planner who has a limit to `rounded_passage_waypoints`, even if the reach is within it?** The leg from (49.873, -6.445) to (40.45, -73.8) reaches 51.609504902, so it looks safe under a limit of 51.7. But in four parts, to 0 decimals, `rounded_waypoints` gives (52, -25), which is 43 km north of the reach.
6. **Item 2 arises with no limit too.** From (51.12, 1.33) to (50.97, 1.85) is 40 km, at a heading of 114°. In four parts, to 0 decimals, the inner points are (51, 1), (51, 2) and (51, 2). That plan sets out at 240°, overshoots the end, and is 108 km long. Between the repeated points, `leg` gives a heading of 0, which reads as due north.
7. **Item 3 arises with no twin too.** From (1, 0) to (-0.99, 179.9), with a northern limit of 5, the passage is 20026070867 mm. Two legs by way of (-80, 90) keep the limit, and are 22 km shorter.
8. **Does `earth` have to match other WGS 84 programs to the last digit?** Its polar radius is rounded by a quarter of a millimeter. That changed 17% of 100,000 random lengths by 1 mm, and none by more. They were compared with a globe of WGS 84's shape that's 10^8 times as large.
