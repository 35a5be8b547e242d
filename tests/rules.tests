// The rules in NOTES.md, tried on hard legs and on globes of every size and shape.
import globe { Leg, Limit, Passage, Point, Stretches, degree }
import random
import ./shifts { expect_shifted, shift_east }
import ./voyages { Voyage }

fn draw_on_any_globe(edit rng: random.Rng) -> Voyage {
  radius_mm = globe.max_radius_mm >> rng.below(62)
  planet = voyages.draw_globe(edit rng, radius_mm)
  if rng.below(4) == 0 { return voyages.draw_level(edit rng, planet) }
  voyages.draw_hard(edit rng, planet)
}

fn about_turn(heading: Int) -> Int { (heading + 180 * degree) % (360 * degree) }

test "the way back has the same length, and the opposite headings" (seed: u64) {
  var rng = random.new(seed)
  Voyage { planet, from, to } = draw_on_any_globe(edit rng)
  out = planet.leg(from, to)
  back = planet.leg(to, from)
  expect back.length_mm == out.length_mm == planet.distance_mm(to, from)

  if out != (Leg { length_mm: 0, start_heading: 0, final_heading: 0 }) {
    expect back.start_heading == about_turn(out.final_heading)
    expect back.final_heading == about_turn(out.start_heading)
  }
}

test "the way back has the same waypoints" (seed: u64) {
  var rng = random.new(seed)
  Voyage { planet, from, to } = draw_on_any_globe(edit rng)
  parts = 1 + rng.below(8)
  back = planet.waypoints(to, from, parts).reversed()

  // On these two kinds of leg, each direction names a pole by its own meridian.
  is_across_pole = from.latitude == to.latitude
    and (to.longitude - from.longitude).floor_mod(360 * degree) == 180 * degree
  is_one_pole = from.latitude == to.latitude and from.latitude.abs() == 90 * degree
  for i, point in planet.waypoints(from, to, parts) {
    if is_one_pole or (is_across_pole and 2 * i == parts) {
      expect point.latitude == back[i].latitude and point.latitude.abs() == 90 * degree
    } else {
      expect point == back[i]
    }
  }
}

test "shifting both longitudes shifts the waypoints, and changes nothing else" (seed: u64) {
  var rng = random.new(seed)
  voyage = draw_on_any_globe(edit rng)
  Voyage { planet, from, to } = voyage
  shift = rng.below(1 << 62) - (1 << 61)
  shifted = shift_east(voyage, shift)
  expect planet.leg(shifted.from, shifted.to) == planet.leg(from, to)

  parts = 2 + rng.below(7)
  points = planet.waypoints(from, to, parts)
  expect_shifted(points, planet.waypoints(shifted.from, shifted.to, parts), shift)
}

test "no detour is shorter, apart from rounding" (seed: u64) {
  var rng = random.new(seed)
  Voyage { planet, from, to } = draw_on_any_globe(edit rng)
  direct = planet.distance_mm(from, to)
  for _ in 0..20 {
    stop = voyages.draw_point(edit rng)
    expect direct - planet.distance_mm(from, stop) <= planet.distance_mm(stop, to) + 1
  }
}

fn is_beyond(point: Point, limit: Limit) -> Bool {
  (point.latitude - limit.latitude).sign() == if limit.side == :north { 1 } else { -1 }
}

test "a passage keeps within its limit, and is its leg or else no shorter" (seed: u64) {
  var rng = random.new(seed)
  voyage = draw_on_any_globe(edit rng)
  Voyage { planet, from, to } = voyage
  limit = voyages.draw_limit(edit rng, voyage)
  parts = 1 + rng.below(30)
  passage = planet.passage(from, to, limit)
  points = planet.passage_waypoints(from, to, limit, parts)
  expect points.size == parts + 1 and not points.any(point => is_beyond(point, limit))

  Leg { length_mm, start_heading, final_heading } = planet.leg(from, to)
  reach = planet.reach(from, to)
  if limit.latitude == reach.northernmost and limit.side == :north
      or limit.latitude == reach.southernmost and limit.side == :south {
    expect passage == Passage { length_mm, start_heading, final_heading, stretches: none }
    expect points == planet.waypoints(from, to, parts)
    return
  }

  Stretches { joins, leaves, first_mm, run_mm, last_mm } =
    passage.stretches else panic("the leg is beyond the limit")
  expect passage.length_mm >= length_mm
  expect joins.latitude == leaves.latitude == limit.latitude
  expect min(first_mm, min(run_mm, last_mm)) >= 0
    and first_mm + run_mm + last_mm == passage.length_mm
  if from.latitude == limit.latitude {
    expect first_mm == 0 and (joins.longitude - from.longitude) % (360 * degree) == 0
  }

  if to.latitude == limit.latitude {
    expect last_mm == 0 and (leaves.longitude - to.longitude) % (360 * degree) == 0
  }
}

test "a passage's way back is the same in reverse" (seed: u64) {
  var rng = random.new(seed)
  voyage = draw_on_any_globe(edit rng)
  Voyage { planet, from, to } = voyage
  limit = voyages.draw_limit(edit rng, voyage)
  out = planet.passage(from, to, limit)
  back = planet.passage(to, from, limit)
  expect planet.reach(to, from) == planet.reach(from, to)
  expect back.length_mm == out.length_mm and (back.stretches is none) == (out.stretches is none)

  (some(there), some(home)) = (out.stretches, back.stretches) else return
  expect (home.first_mm, home.run_mm, home.last_mm) == (there.last_mm, there.run_mm, there.first_mm)

  // Here the way back is the same passage, shifted by half a turn.
  if from.latitude == to.latitude
      and (to.longitude - from.longitude).floor_mod(360 * degree) == 180 * degree {
    expect back.start_heading == out.start_heading and out.start_heading < 180 * degree
    return
  }

  expect back.start_heading == about_turn(out.final_heading)
  expect back.final_heading == about_turn(out.start_heading)
  expect home.joins == there.leaves and home.leaves == there.joins

  parts = 1 + rng.below(8)
  expect planet.passage_waypoints(to, from, limit, parts).reversed()
    == planet.passage_waypoints(from, to, limit, parts)
}

// Returns a passage's waypoints, and then its turning points if it has any.
fn Voyage.points(self, limit: Limit, parts: Int) -> List<Point> {
  var points = @planet.passage_waypoints(@from, @to, limit, parts)
  if @planet.passage(@from, @to, limit).stretches is some(stretches) {
    points.extend([stretches.joins, stretches.leaves])
  }

  points
}

fn Voyage.numbers(self, limit: Limit) -> List<Int?> {
  Passage { length_mm, start_heading, final_heading, stretches } =
    @planet.passage(@from, @to, limit)
  [
    length_mm,
    start_heading,
    final_heading,
    stretches?.first_mm,
    stretches?.run_mm,
    stretches?.last_mm,
  ]
}

test "shifting both longitudes shifts a passage's points, and changes nothing else" (seed: u64) {
  var rng = random.new(seed)
  voyage = draw_on_any_globe(edit rng)
  Voyage { planet, from, to } = voyage
  limit = voyages.draw_limit(edit rng, voyage)
  shift = rng.below(1 << 62) - (1 << 61)
  shifted = shift_east(voyage, shift)
  expect planet.reach(shifted.from, shifted.to) == planet.reach(from, to)
  expect shifted.numbers(limit) == voyage.numbers(limit)

  parts = 2 + rng.below(7)
  expect_shifted(voyage.points(limit, parts), shifted.points(limit, parts), shift)
}

// Lists the values with this many decimals that are less than one in the last of them from an
// angle. The nearest comes first, or in a tie the higher.
fn roundings(angle: Int, decimals: Int) -> List<Int> {
  var unit = degree
  for _ in 0..decimals { unit /= 10 }
  [-1, 0, 1]
    .map(offset => (angle / unit + offset) * unit)
    .filter(value => (value - angle).abs() < unit)
    .sorted_by(value => ((value - angle).abs(), -value))
}

fn round_plainly(points: [Point], decimals: Int, limit: Limit) -> List<Point> {
  List.filled_by(points.size, i => {
    if i == 0 or i == points.size - 1 { return points[i] }
    east = roundings(points[i].longitude, decimals)[0]
    longitude = (east + 180 * degree) % (360 * degree) - 180 * degree
    choices = roundings(points[i].latitude, decimals).map(latitude => Point(latitude, longitude))
    choices.filter(point => not is_beyond(point, limit))[0]
  })
}

test "waypoints to fewer decimals are the nearest that keep within the limit" (seed: u64) {
  var rng = random.new(seed)
  voyage = draw_on_any_globe(edit rng)
  Voyage { planet, from, to } = voyage
  limit = voyages.draw_limit(edit rng, voyage)
  parts = 1 + rng.below(8)
  decimals = rng.below(10)
  expect planet.rounded_waypoints(from, to, parts, decimals)
    == round_plainly(planet.waypoints(from, to, parts), decimals, Limit(:north, 90 * degree))
  expect planet.rounded_passage_waypoints(from, to, limit, parts, decimals)
    == round_plainly(planet.passage_waypoints(from, to, limit, parts), decimals, limit)
}
