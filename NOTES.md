# Notes

## Rules that must always hold
1. The way back has exactly the same length and reach, for a leg or a passage. It has the opposite headings, and the same waypoints, turning points and stretches in reverse, to the last digit, with three exceptions. Between identical points, both headings are 0. From a pole to itself, waypoints may get another longitude. Between equal latitudes that are exactly 180° apart, a waypoint at the pole may too, and a passage with stretches goes around the other side, with other headings and points. Rule 2 forces that, since the way back is the same voyage shifted by 180°.
2. Shifting both longitudes equally never changes a leg, a reach or a passage, apart from moving its points.
3. Identical points are zero apart, even at the poles.
4. An iteration that hasn't settled is never returned as an answer.
5. Every pair of points gets the shortest path, to the millimeter, even when they're nearly opposite, and a reach is that path's. A passage is the shortest way within its limit, but keeps to its three stretches even where a way around the other pole is shorter.
6. Every machine gives the same digits.
7. Waypoints lie on the leg or passage and are evenly spaced, from its start to its end, as nearly as their decimals allow. They can be had to 0 to 9 decimals of a degree. Between the ends, each latitude and longitude has no more decimals than were asked for, and differs from the full one by less than one in the last of them, apart from a whole turn. So nine decimals gives the full waypoints exactly.
8. No call panics, on any arguments that its types allow, unless memory runs out.
9. No waypoint or turning point of a passage is beyond its limit. So a latitude whose nearest value is beyond the limit is rounded the other way, even if the passage is its leg.
10. No passage is shorter than its leg. If the leg's reach, as reported, is within the limit, the passage is that leg to the last digit, apart from the rounding in rule 9.
11. A passage's three stretches add up to its length exactly, and none is negative.

## Other rules
- Between identical points, the waypoints between the ends repeat that place.
- A heading at a pole is the one just short of the pole, on the meridian that the point was given with.
- When two paths are equally short, both directions take the northern one, even if only the southern one keeps a passage's limit. So exactly opposite points are joined over the north pole.
- From pole to pole, the path follows the meridian that the south pole was given with.
- A number of decimals that isn't from 0 to 9 is refused first, even if an end is beyond the limit or there's only one part.
- A passage with stretches goes east or west, whichever crosses less longitude. Ends that are exactly 180° apart are joined eastward from the southern one. If their latitudes are equal too, it's eastward from the start.
- The first and last stretches are rounded to the nearest millimeter, and the run takes the rest. If that would make the run negative, the other two are rounded down.
- Beside a pole, a waypoint or a turning point is only right on the ground, to within a few nanometers on Earth beyond its rounding. Its longitude may be a nanodegree off at 100 m from the pole, and 100,000 off at half a millimeter.
- The number of parts has no limit but memory, at 16 bytes a waypoint.
- An answer that's all but halfway between two whole numbers may round either way, but the same way on every machine and in both directions. A reach then rounds outward, so that it takes in every full waypoint, and a passage's length rounds up if its leg's did.
- Just where one shortest path parts into two, a heading, a waypoint or a reach may be a further tenth of a nanodegree off, beyond its rounding.
