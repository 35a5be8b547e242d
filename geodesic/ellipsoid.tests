import math
import random

fn to_float(x: Fixed) -> F64 { F64(Int(x >> 62)) / 2.0.powi(60) }

// Sums f from start to end by Simpson's rule.
fn simpson(start: F64, end: F64, f: fn(F64) -> F64) -> F64 {
  width = (end - start) / 2000.0
  var sum = 0.0
  for i in 0..2000 {
    at = start + F64(i) * width
    sum += f(at) + 4.0 * f(at + width / 2.0) + f(at + width)
  }

  sum * width / 6.0
}

// Returns an arc of the circle that leaves the equator at a heading, between two angles from there.
fn arc_of(heading: Fixed, start: Fixed, end: Fixed) -> Arc {
  course = trig.direction_of(heading)
  stations = [start, end].map(angle => {
    along = trig.direction_of(angle)
    Station { height: mul(course.x, along.y), climb: mul(course.x, along.x) }
  })

  Arc { start: stations[0], end: stations[1], sweep: end - start, clairaut: course.y }
}

test "the series agree with the textbook's integrals" (seed: u64) {
  var rng = random.new(seed)
  polar = 1_000_000 - rng.below(100_001)
  heading = trig.radians(rng.below(90 * trig.degree))
  start = trig.radians(rng.below(180 * trig.degree)) - trig.quarter_turn
  end = start + trig.radians(rng.below(180 * trig.degree))
  shape = Ellipsoid(1_000_000, polar)
  arc = arc_of(heading, start, end)

  ratio = F64(polar) / 1_000_000.0
  k_squared = (1.0 / (ratio * ratio) - 1.0) * to_float(heading).cos().powi(2)
  length =
    ratio * simpson(to_float(start), to_float(end), s => (1.0 + k_squared * s.sin().powi(2)).sqrt())
  lag = (1.0 - ratio * ratio) * to_float(heading).sin()
    * simpson(to_float(start), to_float(end), s => {
      1.0 / (1.0 + ratio * (1.0 + k_squared * s.sin().powi(2)).sqrt())
    })

  expect (to_float(shape.length(arc)) - length).abs() < 1e-13
  expect (to_float(shape.lag(arc)) - lag).abs() < 1e-13
}

test "a quarter meridian of the flattest globe is right to 80 bits" {
  // This is the elliptic integral E(0.19), from mpmath.
  expected: Fixed = 0x5f9210ac7749217375fe02a562972f1
  length = Ellipsoid(10, 9).length(arc_of(0, 0, trig.quarter_turn))
  expect (length - expected).abs() < one >> 80
}

// The half circle leaves the equator at a heading of 60 degrees, and its lags are from mpmath.
test "a half circle's fine lag is right to 80 bits, however small it is" {
  (equatorial, polar, expected) = each(
    (10, 9, i128(0x114b4808b74aba5c6f08fd671b7d925)),
    (6_378_137_000, 6_356_752_314, i128(0x956c5ae5dfc98406745362a443b5e)),
    (6_371_000_000, 6_370_999_999, i128(0x756291aac4a73bf622472b0)),
    (180_000_000_000, 179_999_999_999, i128(0x4279f89bc4e620118df02b)),
  )

  arc = arc_of(trig.radians(60 * trig.degree), 0, trig.half_turn)
  expect (Ellipsoid(equatorial, polar).fine_lag(arc) - expected).abs() < expected >> 80
}

test "the flattest globe's series fit, and a sphere's have one term" {
  expect Ellipsoid(10, 9).length_series.size == 35
  expect Ellipsoid(6_378_137_000, 6_356_752_314).length_series.size == 11
  expect Ellipsoid(7, 7).length_series.size == 1
  expect Ellipsoid(7, 7).lag(arc_of(one, 0, one)) == 0
}

test "the sphere's latitude has its tangent shortened by the ratio of the radii" {
  shape = Ellipsoid(10, 9)
  latitude = shape.sphere_latitude(60 * trig.degree)
  expect (to_float(latitude.y) / to_float(latitude.x) - 0.9 * (math.pi / 3.0).tan()).abs() < 1e-14
  expect shape.sphere_latitude(-60 * trig.degree) == Vector { x: latitude.x, y: -latitude.y }
  expect shape.sphere_latitude(90 * trig.degree).x == 0
  expect shape.sphere_latitude(0).y == 0
}
