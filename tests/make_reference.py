"""Prints legs and their answers, for reference.tests. It needs mpmath.

    python3 tests/make_reference.py 400 100 > tests/reference.txt

The arguments say how many legs to draw on fixed globes, and how many more on globes that are tuned
to put them just where one shortest path parts into two.

It shares no method with the package. It bisects on the starting heading, as in Karney's "Algorithms
for geodesics", and sums the integrals by Gauss's rule with 320-bit floats.
"""
import random
import sys
from fractions import Fraction
from multiprocessing import Pool

from mpmath import atan2, cos, cospi, hypot, mp, mpf, nint, pi, sin, sinpi, sqrt

mp.prec = 320
DEGREE = 10**9
POLE, HALF, TURN = 90 * DEGREE, 180 * DEGREE, 360 * DEGREE
GAUSS = list(zip(*mp.gauss_quadrature(48, "legendre")))
GLOBES = [
    (6_378_137_000, 6_356_752_314),  # Earth
    (6_378_137_000, 6_356_752_314),
    (60_268_000_000, 54_364_000_000),  # Saturn
    (6_371_000_000, 6_371_000_000),
    (6_371_000_000, 6_370_999_999),
    (2**61, 2**61 - 2**61 // 10),
    (2**61, 2**61 - 2**52),
]


def integral(f, start, end):
    half = (end - start) / 2
    return half * sum(weight * f(start + half * (1 + node)) for node, weight in GAUSS)


def bisect(f, low, high):
    for _ in range(150):
        middle = (low + high) / 2
        low, high = (middle, high) if f(middle) < 0 else (low, middle)
    return low


def reduced(ratio, latitude):
    """Returns the sine and cosine of the reduced latitude. A pole is moved just off the axis."""
    y, x = ratio * sinpi(mpf(latitude) / HALF), max(cospi(mpf(latitude) / HALF), mpf(2) ** -140)
    return y / hypot(x, y), x / hypot(x, y)


class Geodesic:
    """Leaves a latitude that isn't north of the equator. Arcs count from its northward crossing."""

    def __init__(self, ratio, latitude, heading):
        sin_beta, cos_beta = reduced(ratio, latitude)
        self.ratio, self.heading = ratio, heading
        self.sin_alpha0 = sin(heading) * cos_beta
        self.cos_alpha0 = hypot(cos(heading), sin(heading) * sin_beta)
        self.k2 = (1 / ratio**2 - 1) * self.cos_alpha0**2
        self.start = -atan2(-sin_beta, cos(heading) * cos_beta)
        self.start_omega = -atan2(-sin_beta * self.sin_alpha0, cos(heading) * cos_beta)

    def stretch(self, arc):
        return self.ratio * sqrt(1 + self.k2 * sin(arc) ** 2)

    def length(self, arc):
        return integral(self.stretch, self.start, arc)

    def lag(self, arc):
        rate = lambda s: (1 - self.ratio**2) / (1 + self.stretch(s))
        return self.sin_alpha0 * integral(rate, self.start, arc)

    def longitude(self, arc):
        omega = atan2(self.sin_alpha0 * sin(arc), cos(arc))
        return omega - self.start_omega - self.lag(arc)

    def latitude(self, arc):
        cos_beta = hypot(self.sin_alpha0, self.cos_alpha0 * cos(arc))
        return atan2(self.cos_alpha0 * sin(arc), self.ratio * cos_beta)

    def crossing(self, latitude):
        """Returns the arc and the heading at which it first reaches a latitude going north."""
        sin_beta, cos_beta = reduced(self.ratio, latitude)
        north = sqrt(max(0, cos_beta**2 - self.sin_alpha0**2))
        return atan2(sin_beta, north), atan2(self.sin_alpha0, north)


def solve(a, b, latitude1, latitude2, gap):
    """Returns the geodesic, its last arc and its last heading, if latitude1 <= -abs(latitude2)."""
    ratio = mpf(b) / a
    if latitude1 == 0 and gap * a <= HALF * b and gap < HALF:
        line = Geodesic(ratio, 0, pi / 2)
        line.start = line.start_omega = 0
        return line, pi * gap / HALF / ratio, pi / 2

    def miss(heading):
        line = Geodesic(ratio, latitude1, heading)
        return line.longitude(line.crossing(latitude2)[0]) - pi * gap / HALF

    edge = mpf(2) ** -150
    heading = pi - edge if gap == HALF else bisect(miss, pi / 2 if latitude1 == 0 else edge, pi)
    line = Geodesic(ratio, latitude1, heading)
    return (line, *line.crossing(latitude2))


def answer(a, b, latitude1, latitude2, gap):
    """Returns the length, both headings, and the latitude and longitude a third of the way along.

    The leg runs from longitude 0 to gap. Lengths are in mm, and angles in nanodegrees.
    """
    swapped = (abs(latitude1), latitude1) < (abs(latitude2), latitude2)
    if swapped:
        latitude1, latitude2, gap = latitude2, latitude1, -gap
    north = -1 if latitude1 >= 0 else 1
    east = -1 if gap < 0 else 1
    line, end, last_heading = solve(a, b, north * latitude1, north * latitude2, abs(gap))

    headings = [atan2(east * sin(h), north * cos(h)) * HALF / pi for h in (line.heading, last_heading)]
    if swapped:
        headings = [h + HALF for h in reversed(headings)]

    length = line.length(end)
    target = length * (2 if swapped else 1) / 3
    arc = bisect(lambda s: line.length(s) - target, line.start, end)
    latitude = north * line.latitude(arc) * HALF / pi
    longitude = east * line.longitude(arc) * HALF / pi - (gap if swapped else 0)
    return [a * length, *(h % TURN for h in headings), latitude, longitude]


def draw(rng):
    """Favors the hard places: the poles, the equator, tiny legs and nearly opposite points."""
    a, b = rng.choice(GLOBES)
    small = lambda: rng.choice([-1, 1]) * int(2 ** rng.uniform(-4, 33))
    anywhere = lambda: rng.randint(-POLE, POLE)
    latitude1 = rng.choice([anywhere(), anywhere(), small(), POLE - abs(small()), abs(small()) - POLE])
    # Beyond this gap, opposite latitudes have two shortest paths.
    cusp = int(HALF * (1 - (1 - mpf(b) / a) * reduced(mpf(b) / a, latitude1)[1]))
    latitude2, gap = rng.choice([
        (anywhere(), rng.randint(0, HALF)),
        (latitude1 + small(), rng.choice([small(), rng.randint(0, HALF)])),
        (small() - latitude1, HALF - abs(small())),
        (small() - latitude1, cusp + small()),
        (rng.randint(-1, 1) - latitude1, rng.randint(cusp, HALF)),
    ])
    is_pole = abs(latitude1) == POLE
    if abs(latitude2) > POLE or abs(gap) > HALF or (is_pole and abs(latitude2) == POLE):
        return draw(rng)
    if latitude1 == latitude2 and gap == 0:
        return draw(rng)
    return a, b, latitude1, latitude2, gap * rng.choice([-1, 1])


def draw_parting(rng):
    """Draws a leg, and then radii that put it just to either side of where its path parts."""
    latitude = rng.choice([rng.randint(0, POLE - 1), POLE - int(2 ** rng.uniform(6, 33))])
    most = HALF * cospi(mpf(latitude) / HALF) / 11
    shortfall = int(most ** (rng.random() ** 2))

    def miss(ratio):
        line = Geodesic(ratio, -latitude, pi / 2)
        return pi * shortfall / HALF - line.lag(line.start + pi)

    ratio = bisect(miss, mpf(9) / 10, mpf(1))
    radii = Fraction(int(ratio * 2**150), 2**150).limit_denominator(2 ** rng.randint(38, 61))
    nudge = rng.choice([0, 0, 0, -1, 1])
    return radii.denominator, radii.numerator, -latitude, latitude + nudge, HALF - shortfall


def row(draw_leg, seed):
    leg = draw_leg(random.Random(seed))
    return " ".join(str(n) for n in [*leg, *(int(nint(1000 * x)) for x in answer(*leg))])


if __name__ == "__main__":
    with Pool() as pool:
        for draw_leg, count in zip([draw, draw_parting], sys.argv[1:]):
            print("\n".join(pool.starmap(row, [(draw_leg, seed) for seed in range(int(count))])))
