import ./tangent { Tangent }

const pole = 90 * degree

fn ends_of(shape: Ellipsoid, south: Int, north: Int) -> Ends {
  Ends { south: shape.sphere_latitude(south), north: shape.sphere_latitude(north), gap: 3 * one }
}

test "between exactly opposite ends, the circle that's tried leaves due east" {
  shape = Ellipsoid(10, each(9, 10))
  latitude = each(0, 1, 30 * degree, pole - 1)
  ends = ends_of(shape, -latitude, latitude)
  expect solve_triangle(ends, trig.direction_of(trig.half_turn)) is none
  expect try_sphere_gap(shape, ends, trig.half_turn) == try_half_turn(shape, ends, due_east)
}

test "ends that are a nanodegree from opposite, or from each other, have one circle" {
  shape = Ellipsoid(10, each(9, 10))
  latitude = each(0, 1, 30 * degree, pole - 1)
  (south, north, gap) = each(
    (-latitude, latitude + 1, 180 * degree),
    (-latitude - 1, latitude, 180 * degree),
    (-latitude, latitude, 180 * degree - 1),
    (latitude, latitude + 1, 0),
    (-latitude - 1, -latitude, 0),
    (latitude, latitude, 1),
  )

  expect solve_triangle(ends_of(shape, south, north), trig.direction_of(trig.radians(gap)))
    is not none
}

test "a tangent is a shortest path that arrives due east" {
  shape = Ellipsoid(10, each(9, 10))
  side = each(1, -1)
  (latitude, parallel) = each((0, 30), (-29, 30), (45, 60), (88, 89))
  Tangent { path, sphere_gap } = tangent.find(
    shape,
    side * latitude * degree,
    side * parallel * degree,
  ) else panic("there should be a tangent")
  ends = Ends { ..ends_of(shape, side * latitude * degree, side * parallel * degree), gap: 0 }
  joined = try_sphere_gap(shape, ends, sphere_gap).found
  expect heading(joined.arrival) == 90 * degree
  expect heading(joined.departure) == heading(path.departure)
  expect (joined.arc.sweep - path.arc.sweep).abs() < one >> 80
}
