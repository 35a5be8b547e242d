"""Prints passages and their answers, for reference.tests. It needs mpmath.

    python3 tests/make_passages.py 300 > tests/passages.txt

Each leg goes beyond its limit. The reach comes from make_reference.py's search, and the stretches
from the textbook's formulas, with 320-bit floats.
"""
import random
import sys
from multiprocessing import Pool

from mpmath import asin, atan2, cos, mpf, nint, pi, sin, sqrt

from make_reference import HALF, POLE, bisect, draw, integral, reduced, solve


def reach(a, b, latitude1, latitude2, gap):
    """Returns the leg's southernmost and northernmost latitudes."""
    far, near = sorted([latitude1, latitude2], key=lambda x: (abs(x), x), reverse=True)
    north = -1 if far >= 0 else 1
    line, end, _ = solve(a, b, north * far, north * near, abs(gap))
    vertices = [arc for arc in (-pi / 2, pi / 2) if line.start < arc < end]
    latitudes = [far, near, *(north * line.latitude(arc) * HALF / pi for arc in vertices)]
    return min(latitudes), max(latitudes)


class Approach:
    """Goes east from a latitude to a northern limit, which it meets at an arc of a quarter turn."""

    def __init__(self, ratio, latitude, limit):
        sin_beta, cos_beta = reduced(ratio, latitude)
        self.ratio, (self.peak, self.radius) = ratio, reduced(ratio, limit)
        self.start = pi / 2 if latitude == limit else asin(sin_beta / self.peak)
        self.heading = asin(self.radius / cos_beta)

    def stretch(self, arc):
        return sqrt(self.ratio**2 + (1 - self.ratio**2) * (self.peak * sin(arc)) ** 2)

    def length(self, arc=pi / 2):
        return integral(self.stretch, self.start, arc)

    def longitude(self, arc=pi / 2):
        omega = lambda s: atan2(self.radius * sin(s), cos(s))
        rate = lambda s: (1 - self.ratio**2) / (1 + self.stretch(s))
        return omega(arc) - omega(self.start) - self.radius * integral(rate, self.start, arc)

    def place(self, length):
        arc = bisect(lambda s: self.length(s) - length, self.start, pi / 2)
        height = self.peak * sin(arc)
        return atan2(height, self.ratio * sqrt(1 - height**2)), self.longitude(arc)


def answer(a, b, latitude1, latitude2, gap, limit, north):
    """Returns the length, the first and last stretches, both headings, the longitudes of both
    turning points, and the latitude and longitude of each point that cuts it in three.
    """
    east = 1 if gap > 0 else -1
    if abs(gap) == HALF:
        east = 1 if latitude1 <= latitude2 else -1

    first, last = (Approach(mpf(b) / a, north * x, north * limit) for x in (latitude1, latitude2))
    across = pi * abs(gap) / HALF
    joins, leaves = first.longitude(), across - last.longitude()
    length = first.length() + first.radius * (leaves - joins) + last.length()

    def place(along):
        if along < first.length():
            return first.place(along)
        if length - along < last.length():
            latitude, longitude = last.place(length - along)
            return latitude, across - longitude
        return pi * north * limit / HALF, joins + (along - first.length()) / first.radius

    headings = [atan2(east * sin(h), north * cos(h)) for h in (first.heading, pi - last.heading)]
    angles = [*(h % (2 * pi) for h in headings), east * joins, east * leaves]
    for latitude, longitude in (place(length / 3), place(length * 2 / 3)):
        angles += [north * latitude, east * longitude]
    return [a * length, a * first.length(), a * last.length(), *(x * HALF / pi for x in angles)]


def row(seed):
    """Favors limits that are right beside an end, or the leg's reach."""
    rng = random.Random(seed)
    room = 0
    while room < 2:
        a, b, latitude1, latitude2, gap = draw(rng)
        latitude2 = rng.choice([latitude2, latitude2, rng.randint(-abs(latitude1), abs(latitude1))])
        if POLE in (abs(latitude1), abs(latitude2)) or gap == 0:
            continue
        extremes = reach(a, b, latitude1, latitude2, gap)
        north = 1 if latitude1 + latitude2 >= 0 else -1
        end = max(north * latitude1, north * latitude2)
        room = int(max(north * x for x in extremes)) - end

    small = min(int(2 ** rng.uniform(-4, 33)), room - 1)
    limit = north * (end + rng.choice([small, room - 1 - small, rng.randrange(room)]))
    passage = a, b, latitude1, latitude2, gap, limit, north
    answers = [*extremes, *answer(*passage)]
    return " ".join(str(n) for n in [*passage, *(int(nint(1000 * x)) for x in answers)])


if __name__ == "__main__":
    with Pool() as pool:
        print("\n".join(pool.map(row, range(int(sys.argv[1])))))
