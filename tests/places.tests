// Points that several files of tests share.
import globe { Point }

// A decimal is exact, so a test's digits are just those of its point.
pub type Degrees = Decimal(9)

pub fn at(latitude: Degrees, longitude: Degrees) -> Point {
  Point { latitude: latitude.units, longitude: longitude.units }
}

// The ends of a crossing of the North Atlantic.
pub const bishop_rock = at(49.873, -6.445)
pub const ambrose_light = at(40.45, -73.8)

// The ends of a crossing of the North Pacific.
pub const japan = at(34.9, 140)
pub const juan_de_fuca = at(48.5, -124.8)

// The ends of a crossing of the Indian Ocean.
pub const fremantle = at(-32, 115.5)
pub const good_hope = at(-34.5, 18.5)
