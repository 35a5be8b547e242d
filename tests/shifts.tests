// Helpers for the tests that shift both ends of a voyage east by the same angle.
import globe { Point, degree }
import ./voyages { Voyage }

pub fn shift_east(voyage: Voyage, shift: Int) -> Voyage {
  Voyage { planet, from, to } = voyage
  Voyage {
    planet,
    from: Point { ..from, longitude: from.longitude + shift },
    to: Point { ..to, longitude: to.longitude + shift },
  }
}

// Expects each point to have moved east by the shift, apart from whole turns.
pub fn expect_shifted(points: [Point], shifted: [Point], shift: Int) {
  expect shifted.size == points.size
  for i, point in points {
    expect shifted[i].latitude == point.latitude
    expect (shifted[i].longitude - point.longitude - shift) % (360 * degree) == 0
  }
}
