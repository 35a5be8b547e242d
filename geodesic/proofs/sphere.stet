// Why the formulas of spherical trigonometry give sines and cosines, despite rounding.
import ../../math/fixed { Vector, about_one, is_product, is_short, mul, one, within }

// Neither one product of two short vectors' parts, nor their dot product, is much over 1.
pub proof fn product_of_parts(a: Int, b: Int, c: Int, d: Int) {
  require is_short(a, b), is_short(c, d)
  claim within(a * c, one * one + one * one / 512)
  claim within(a * c + b * d, one * one + one * one / 512)

  prove (a - c) * (a - c) >= 0, (a + c) * (a + c) >= 0, b * b >= 0, d * d >= 0
  prove (b - d) * (b - d) >= 0, (b + d) * (b + d) >= 0
}

// A latitude and a longitude give a point (x, y, latitude.y) that's about 1 from the center.
proof fn point_has_unit_length(latitude: Vector, turn: Vector, x: Int, y: Int) {
  require latitude.is_unit(), turn.is_unit()
  require is_product(x, latitude.x, turn.x), is_product(y, latitude.x, turn.y)
  claim within(x * x + y * y + latitude.y * latitude.y - one * one, one * one / 2000)

  fixed.square_of_rounded(x, latitude.x * turn.x)
  fixed.square_of_rounded(y, latitude.x * turn.y)
  fixed.product_within(
    latitude.x * latitude.x,
    turn.square() - one * one,
    about_one * about_one,
    one * one / 4096,
  )
}

proof fn tilt_keeps_length(tilt: Vector, x: Int, y: Int, new_x: Int, new_y: Int) {
  require tilt.is_unit(), is_short(x, y)
  require within(new_x * one - (tilt.x * x + tilt.y * y), 20 * one)
  require within(new_y * one - (tilt.x * y - tilt.y * x), 20 * one)
  claim within(new_x * new_x + new_y * new_y - (x * x + y * y), one * one / 4000)

  fixed.parts_within(x, y, about_one)
  fixed.square_of_rounded(new_x, tilt.x * x + tilt.y * y)
  fixed.square_of_rounded(new_y, tilt.x * y - tilt.y * x)
  fixed.product_within(
    x * x + y * y,
    tilt.square() - one * one,
    about_one * about_one,
    one * one / 4096,
  )
}

// From one latitude, a place at another that's a turn to the east lies so far north, east and up.
// Those three make a vector of length 1.
pub proof fn is_on_sphere(from: Vector, to: Vector, turn: Vector, north: Int, east: Int, up: Int) {
  require from.is_unit(), to.is_unit(), turn.is_unit()
  require within(north * one * one - (from.x * to.y * one - from.y * to.x * turn.x), 16 * one * one)
  require is_product(east, to.x, turn.y)
  require within(up * one * one - (from.y * to.y * one + from.x * to.x * turn.x), 16 * one * one)
  claim within(north * north + east * east + up * up - one * one, one * one / 1024)
  claim within(north, about_one), within(east, about_one), within(up, about_one)

  spec out = mul(to.x, turn.x)
  point_has_unit_length(to, turn, out, east)
  fixed.product_within(from.x, out * one - to.x * turn.x, about_one, 2 * one)
  fixed.product_within(from.y, out * one - to.x * turn.x, about_one, 2 * one)
  tilt_keeps_length(from, out, to.y, up, north)
  fixed.parts_within(north, east, about_one)
}

pub proof fn sweep_is_short(course: Vector, sweep: Vector) {
  require within(course.square() + sweep.x * sweep.x - one * one, one * one / 1024)
  require 4096 * sweep.y * sweep.y <= 4097 * course.square()
  claim is_short(sweep.x, sweep.y)
}

// A point on the sphere can't be both on its axis and on its equator.
pub proof fn is_not_at_center(x: Int, y: Int, height: Int) {
  require within(x * x + y * y + height * height - one * one, one * one / 1024)
  claim height != 0 or not within(x, one / 2) or not within(y, one / 2)
}

// However far a great circle is followed, its height and its climb are no more than about 1.
pub proof fn circle_stays_small(latitude: Vector, departure: Vector, climb: Int, sweep: Vector) {
  require latitude.is_unit(), departure.is_unit(), is_short(sweep.x, sweep.y)
  require is_product(climb, latitude.x, departure.x)
  claim within(climb, about_one)
  claim within(latitude.y * sweep.x + climb * sweep.y, one * one + one * one / 512)
  claim within(climb * sweep.x - latitude.y * sweep.y, one * one + one * one / 512)

  point_has_unit_length(latitude, departure, climb, mul(latitude.x, departure.y))
  fixed.parts_within(climb, latitude.y, about_one)
  product_of_parts(latitude.y, climb, sweep.x, sweep.y)
}

// The height that a great circle reaches is no more than about 1, with room to spare.
pub proof fn peak_is_sine(latitude: Vector, departure: Vector, climb: Int, peak: Int) {
  require latitude.is_unit(), departure.is_unit(), is_product(climb, latitude.x, departure.x)
  require 4096 * peak * peak <= 4097 * (latitude.y * latitude.y + climb * climb)
  claim within(peak, one + one / 512)

  point_has_unit_length(latitude, departure, climb, mul(latitude.x, departure.y))
}
