# Reviews

## 2027-01-08, at 39b0e81
**No bug found.** Points below are (latitude, longitude) in degrees, on Earth.

### What was tried
All but the demo went through a separate program that added the package with `stet add`.
- **400,000 legs, each with a limit and a number of decimals, in both directions.** 120,000 had stretches. They favored poles, the equator, equal and opposite latitudes, ends 180° apart, the place where one path parts into two, the largest longitudes, and limits on or beside an end or the reach. Globes ran from 1 mm to 2^61 mm, and from a sphere to the flattest. No call failed.
  - A separate ship, integrated in three dimensions, sailed all but those on the two tiniest globes. Every leg was a shortest path. Ends, headings, reaches, turning points and waypoints agreed to about 2 nanodegrees, beyond what rounding to millimeters allows.
  - Rounded waypoints matched a separate model exactly, and were the same on the way back, apart from the cases in NOTES.md.
- **600 new hard legs and 358 passages against the 320-bit reference.** All were within the rounding that NOTES.md allows.
- **The ticket's cases,** and bad decimals together with an end beyond the limit.
- **Size.** A million parts through both rounded calls took 2 s, and ten million 19 s. The largest Int runs out of memory, and zero parts panics in the caller, both as README.md says.
- **The demo,** with odd and huge numbers, a latitude past a pole, and misspelled or extra words.

### For the owner to decide
None of these breaks a rule in NOTES.md, but each could hurt a planner.
1. **Should a passage keep its limit when it's sailed from waypoint to waypoint?** Take the README's passage from (34.9, 140) to (48.5, -124.8), with a northern limit of 50, in four parts. The shortest path between its waypoints (49.424847072, -177.422927294) and (50, -150.966902921) reaches 50.500692291, which is 56 km beyond the limit. A chart plotter that joins waypoints by shortest paths would steer there. README.md now warns of it.
2. **Should a call warn when the decimals are too few for the passage?** From (49.55, 0) to (49.55, 0.5) is 36 km due east. With a northern limit of 49.6, in two parts, to 0 decimals, the middle point is (49, 0), which is 61 km due south. Keeping to the limit can move a waypoint by almost one in its last decimal, twice what the ticket's "nearest" would. This bears on the two open questions in NOTES.md.

The ticket for limits asked for these two, so they only need a look if that wasn't meant:

3. **A passage may take a detour though an equally short leg keeps the limit.** From (0, 0) to (0, 179.8), with a northern limit of 0, it follows the equator for 20015244445 mm. The leg's southern twin is 15 km shorter, and the answer gives no sign of it.
4. **The way back may be on the other side of the pole.** With a northern limit of 75, the passage from (60, 0) to (60, 180) passes (75, 90), and the way back passes (75, -90). So a way that was checked for land isn't the way home.
