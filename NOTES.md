# Notes

## Open questions about the spec
- **How flat is "slightly flattened"?** The spec gives no figure. The polar radius may be up to a tenth shorter than the equatorial one, which takes in every planet (Saturn is the flattest). A sphere is accepted. A globe that's longer from pole to pole than it is wide is refused.
- **What do the integers count?** The spec names only millimeters. Angles are in nanodegrees, which are about a ninth of a millimeter on Earth, so that a waypoint is as fine as a length.
- **Does a waypoint beside a pole need the nearest longitude?** Today it's only right on the ground, to within a few nanometers on Earth beyond its rounding. Meridians crowd together there, so its longitude may be a nanodegree off at 100 m from the pole, and 100,000 off at half a millimeter. Tighter searches near the poles would mend that, but would change digits that users may have already agreed on.

## Rules that must always hold
1. A leg has exactly the same length in both directions.
2. Shifting both longitudes equally never changes a leg.
3. Identical points are zero apart, even at the poles.
4. An iteration that hasn't settled is never returned as an answer.
5. Every pair of points gets the shortest path, to the millimeter, even when they're nearly opposite.
6. Every machine gives the same digits.
7. Waypoints lie on the leg and are evenly spaced, from its start to its end.
8. The way back has the opposite headings and the same waypoints, to the last digit, apart from the cases under Other rules.
9. No call panics, on any arguments that its types allow, unless memory runs out.

## Other rules
- Between identical points, both headings are 0, and the waypoints between the ends repeat that place.
- A heading at a pole is the one just short of the pole, on the meridian that the point was given with.
- When two paths are equally short, both directions take the northern one. So exactly opposite points are joined over the north pole.
- From pole to pole, the path follows the meridian that the south pole was given with.
- The first and last waypoints are the points as they were given. The others have longitudes from -180° up to 180°.
- Two kinds of leg have a waypoint at a pole that may get another longitude on the way back: one between equal latitudes that are exactly 180° apart, and one from a pole to itself. For ends that are 180° apart, rule 2 forces that, since the way back is the same leg shifted by 180°.
- The number of parts has no limit but memory, at 16 bytes a waypoint.
- An answer that's all but halfway between two whole numbers may round either way, but the same way on every machine and in both directions.
- Just where one shortest path parts into two, a heading or a waypoint may be a further tenth of a nanodegree off, beyond its rounding.
