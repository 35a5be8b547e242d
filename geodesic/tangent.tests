import ../math/trig { degree }

const pole = 90 * degree

fn tangent_of(shape: Ellipsoid, latitude: Int, parallel: Int) -> Tangent {
  find(shape, latitude, parallel) else panic("there should be a tangent")
}

test "a tangent from the parallel is nothing, and from the opposite one it's a half circle" {
  shape = Ellipsoid(10, each(9, 10))
  parallel = each(1, -1) * each(0, 1, 30 * degree, pole - 1)
  nothing = tangent_of(shape, parallel, parallel)
  expect nothing.sphere_gap == 0 and shape.length(nothing.path.arc) == 0
  expect shortest.heading(nothing.path.departure) == 90 * degree

  if parallel != 0 {
    half = tangent_of(shape, -parallel, parallel)
    expect half.sphere_gap == half.path.arc.sweep == trig.half_turn
    expect shortest.heading(half.path.departure) == 90 * degree
  }
}

test "no tangent starts further from the equator than its parallel" {
  parallel = each(0, 1, 30 * degree, pole - 1)
  expect find(Ellipsoid(10, 9), each(1, -1) * (parallel + 1), each(1, -1) * parallel) is none
}
