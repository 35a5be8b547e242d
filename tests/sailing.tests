// The plain version: a ship that sails straight ahead over the globe's surface, in small steps and
// in floats. It knows nothing of auxiliary spheres or series.
import globe { Globe, Point, degree }
import random
import ./voyages

// In equatorial radii, with z toward the north pole.
data Space { x: F64, y: F64, z: F64 }

fn Space.plus(self, other: Space, times: F64) -> Space {
  Space { x: @x + other.x * times, y: @y + other.y * times, z: @z + other.z * times }
}

fn Space.times(self, factor: F64) -> Space {
  Space { x: @x * factor, y: @y * factor, z: @z * factor }
}

fn Space.dot(self, other: Space) -> F64 { @x * other.x + @y * other.y + @z * other.z }

fn Space.distance(self, other: Space) -> F64 {
  between = @plus(other, -1.0)
  between.dot(between).sqrt()
}

data Ship { position: Space, velocity: Space }

fn Ship.plus(self, rate: Ship, times: F64) -> Ship {
  Ship {
    position: @position.plus(rate.position, times),
    velocity: @velocity.plus(rate.velocity, times),
  }
}

// The surface is x^2 + y^2 + z^2 / squash = 1.
data Surface { squash: F64 }

fn sin_cos(nanodegrees: Int) -> (F64, F64) {
  angle = (F64(nanodegrees % (360 * degree)) / 1e9).to_radians()
  (angle.sin(), angle.cos())
}

fn Surface.ship_at(self, point: Point, heading: Int) -> Ship {
  (sin_lat, cos_lat) = sin_cos(point.latitude)
  (sin_lon, cos_lon) = sin_cos(point.longitude)
  (eastward, northward) = sin_cos(heading)
  scale = 1.0 / (cos_lat * cos_lat + @squash * sin_lat * sin_lat).sqrt()
  north = Space { x: -sin_lat * cos_lon, y: -sin_lat * sin_lon, z: cos_lat }
  east = Space { x: -sin_lon, y: cos_lon, z: 0.0 }

  Ship {
    position: Space { x: cos_lat * cos_lon, y: cos_lat * sin_lon, z: @squash * sin_lat }.times(
      scale
    ),
    velocity: north.times(northward).plus(east, eastward),
  }
}

// A ship that doesn't steer only accelerates straight down, by just enough to stay on the surface.
fn Surface.rate(self, ship: Ship) -> Ship {
  up = Space { ..ship.position, z: ship.position.z / @squash }
  bend = ship.velocity.dot(Space { ..ship.velocity, z: ship.velocity.z / @squash })
  Ship { position: ship.velocity, velocity: up.times(-bend / up.dot(up)) }
}

// This is the classical Runge-Kutta method.
fn Surface.sail(self, edit ship: Ship, distance: F64) {
  steps = Int(distance * 400.0) + 1
  step = distance / F64(steps)
  for _ in 0..steps {
    a = @rate(ship)
    b = @rate(ship.plus(a, step / 2.0))
    c = @rate(ship.plus(b, step / 2.0))
    d = @rate(ship.plus(c, step))
    ship = ship.plus(a.plus(b, 2.0).plus(c, 2.0).plus(d, 1.0), step / 6.0)
  }
}

const radius_mm = 6_378_137_000

test "a ship that sets off at the start heading passes each waypoint on time" (seed: u64) {
  var rng = random.new(seed)
  planet = voyages.draw_globe(edit rng, radius_mm)
  voyage = voyages.draw_hard(edit rng, planet)
  parts = 1 + rng.below(7)
  leg = planet.leg(voyage.from, voyage.to)
  surface = Surface { squash: (F64(planet.polar_radius_mm) / F64(radius_mm)).powi(2) }

  // Rounding the length costs 0.5 mm, and rounding the angles costs less than 0.15.
  var ship = surface.ship_at(voyage.from, leg.start_heading)
  for waypoint in planet.waypoints(voyage.from, voyage.to, parts)[1..] {
    surface.sail(edit ship, F64(leg.length_mm) / F64(radius_mm) / F64(parts))
    expect ship.position.distance(surface.ship_at(waypoint, 0).position) * F64(radius_mm) < 0.65
  }

  // Half a millimeter further on, the ship has turned by 8e-11 radians. Identical points have no
  // heading to compare.
  if leg != (globe.Leg { length_mm: 0, start_heading: 0, final_heading: 0 }) {
    expect ship.velocity.distance(surface.ship_at(voyage.to, leg.final_heading).velocity) < 1.2e-10
  }
}

// To hold its latitude, a ship has to steer around the globe's axis.
fn Space.turned(self, angle: F64) -> Space {
  Space { x: @x * angle.cos() - @y * angle.sin(), y: @x * angle.sin() + @y * angle.cos(), z: @z }
}

fn Ship.follow_parallel(edit self, distance: F64) {
  Ship { position, velocity } = self
  eastward = (position.x * velocity.y - position.y * velocity.x).sign()
  angle = eastward * distance / (position.x * position.x + position.y * position.y).sqrt()
  self = Ship { position: position.turned(angle), velocity: velocity.turned(angle) }
}

test "a ship that only steers along the limit passes a passage's points on time" (seed: u64) {
  var rng = random.new(seed)
  planet = voyages.draw_globe(edit rng, radius_mm)
  voyage = voyages.draw_hard(edit rng, planet)
  limit = voyages.draw_limit(edit rng, voyage)
  passage = planet.passage(voyage.from, voyage.to, limit)
  stretches = passage.stretches else return
  surface = Surface { squash: (F64(planet.polar_radius_mm) / F64(radius_mm)).powi(2) }
  course = if passage.start_heading < 180 * degree { 90 * degree } else { 270 * degree }
  parts = 1 + rng.below(7)

  // The ship starts each stretch afresh. The run takes up the rounding of the other two, which is
  // up to 1 mm each, and 0.5 mm more for the whole length. Rounding the angles costs less than 0.3.
  points = planet.passage_waypoints(voyage.from, voyage.to, limit, parts)
  var sailed_mm = 0
  for stretch, (start, heading, length_mm, end, final_heading) in [
    (voyage.from, passage.start_heading, stretches.first_mm, stretches.joins, course),
    (stretches.joins, course, stretches.run_mm, stretches.leaves, course),
    (stretches.leaves, course, stretches.last_mm, voyage.to, passage.final_heading),
  ] {
    ship = surface.ship_at(start, heading)
    is_run = stretch == 1
    arrived = surface.after(ship, F64(length_mm), is_run)
    expect surface.miss_mm(arrived, end) < 2.8
    if not is_run {
      expect arrived.velocity.distance(surface.ship_at(end, final_heading).velocity) < 2.4e-10
    }

    for i, point in points {
      along_mm = F64(passage.length_mm) * F64(i) / F64(parts) - F64(sailed_mm)
      if 0.0 <= along_mm <= F64(length_mm) {
        expect surface.miss_mm(surface.after(ship, along_mm, is_run), point) < 2.8
      }
    }

    sailed_mm += length_mm
  }
}

fn Surface.after(self, take ship: Ship, distance_mm: F64, is_run: Bool) -> Ship {
  distance = distance_mm / F64(radius_mm)
  if is_run { ship.follow_parallel(distance) } else { @sail(edit ship, distance) }
  ship
}

fn Surface.miss_mm(self, ship: Ship, point: Point) -> F64 {
  ship.position.distance(@ship_at(point, 0).position) * F64(radius_mm)
}
