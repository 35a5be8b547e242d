# Notes

## Open questions about the spec
- **How flat is "slightly flattened"?** The spec gives no figure. The polar radius may be up to a tenth shorter than the equatorial one, which takes in every planet (Saturn is the flattest). A sphere is accepted. A globe that's longer from pole to pole than it is wide is refused.
- **What do the integers count?** The spec names only millimeters. Angles are in nanodegrees, which are about a ninth of a millimeter on Earth, so that a waypoint is as fine as a length.

## Rules that must always hold
1. A leg has exactly the same length in both directions.
2. Shifting both longitudes equally never changes a leg.
3. Identical points are zero apart, even at the poles.
4. An iteration that hasn't settled is never returned as an answer.
5. Every pair of points gets the shortest path, to the millimeter, even when they're nearly opposite.
6. Every machine gives the same digits.
7. Waypoints lie on the leg and are evenly spaced, from its start to its end.
