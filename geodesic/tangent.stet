// Finds the path from a latitude that just touches a parallel. A detour starts and ends with one.

must not panic

import ../math/fixed { Vector, mul, one }
import ../math/search { Angle }
import ../math/trig
import ./ellipsoid { Arc, Ellipsoid, Latitude, Station }
import ./proofs/sphere
import ./shortest { Path }

// A path that ends heading due east, and how much longitude its arc covers on the sphere.
pub data Tangent { path: Path, sphere_gap: Angle }

// Returns the shortest path that leaves a latitude and joins a parallel heading due east. Such a
// path has its vertex there, so it takes no search. Returns none if the latitude is further from
// the equator than the parallel, or both are a pole.
pub fn find(shape: Ellipsoid, latitude: Latitude, parallel: Latitude) -> Tangent? {
  start = shape.sphere_latitude(latitude)
  vertex = shape.sphere_latitude(parallel)

  // The climb's square is vertex.y^2 - start.y^2, which is outer^2 - inner^2. Taking the root of
  // each factor keeps its digits at the equator and the poles, and makes it exactly 0 when it's 0.
  outer = mul(vertex.y.abs(), start.x)
  inner = mul(start.y.abs(), vertex.x)
  if not (0 <= inner <= outer) { return none }
  proof sphere.product_of_parts(vertex.y.abs(), vertex.x, start.x, start.y.abs())
  rise = mul(fixed.sqrt(outer - inner), fixed.sqrt(outer + inner))

  side = parallel.sign()
  departure = (try Vector { x: rise * side, y: vertex.x }.polar()).direction
  proof sphere.product_of_parts(start.x, start.y, departure.x, departure.y)
  arc = Arc {
    start: Station { height: start.y, climb: mul(start.x, departure.x) },
    end: Station { height: vertex.y, climb: 0 },
    sweep: upper_angle(Vector { x: start.y * side, y: rise }),
    clairaut: vertex.x,
  }

  Tangent {
    path: Path(arc, start, departure, shortest.due_east),
    sphere_gap: upper_angle(Vector { x: mul(start.y * side, vertex.x), y: rise }),
  }
}

// Returns the angle of a vector of any length. The zero vector's is 0, since it comes from a path
// that starts on the equator and joins it at once.
fn upper_angle(vector: Vector) -> Angle {
  require -2 * one < vector.x < 2 * one, 0 <= vector.y < 2 * one

  polar = vector.polar() else return 0
  trig.angle_of(polar.direction)
}
