"""Plane geometry for the checker. A point is a complex number, and a polygon is a list of them."""
import cmath
import math
from collections import namedtuple


def edges(polygon):
    return zip(polygon, polygon[1:] + polygon[:1])


def segments(stroke):
    return list(zip(stroke, stroke[1:]))


def along(pairs, spacing):
    for a, b in pairs:
        steps = math.ceil(abs(b - a) / spacing)
        yield from (a + (b - a) * i / steps for i in range(steps))


def crossings(polygon, y):
    return sorted(a.real + (b.real - a.real) * (y - a.imag) / (b.imag - a.imag)
                  for a, b in edges(polygon) if (a.imag > y) != (b.imag > y))


def distance_to(pairs, p):
    return min((abs(a + (b - a) * min(1, max(0, ((p - a) / (b - a)).real)) - p) for a, b in pairs if a != b),
               default=math.inf)


def depth(polygon, p):
    """How far inside the polygon p is. It's negative outside."""
    nearest = distance_to(edges(polygon), p)
    return nearest if sum(x > p.real for x in crossings(polygon, p.imag)) % 2 else -nearest


def area(polygon):
    return abs(sum((a.conjugate() * b).imag for a, b in edges(polygon))) / 2


def corners(points):
    xs, ys = [p.real for p in points], [p.imag for p in points]
    return complex(min(xs), min(ys)), complex(max(xs), max(ys))


def middle(points):
    return sum(corners(points)) / 2


def height(points):
    low, high = corners(points)
    return (high - low).imag


def width(points):
    low, high = corners(points)
    return (high - low).real


def within(strokes, low, high):
    """The strokes that are wholly inside a rectangle."""
    return [s for s in strokes if all(low.real <= p.real <= high.real and low.imag <= p.imag <= high.imag for p in s)]


def cross(a, b):
    return (a.conjugate() * b).imag


def rubber_band(points):
    """The points that a band touches, found by winding it from each to the next."""
    band = [min(points, key=lambda p: (p.real, p.imag))]
    heading = -1j
    while True:
        here = band[-1]
        there = min((p for p in points if p != here),
                    key=lambda p: (round(abs(cmath.phase((p - here) / heading)), 9), -abs(p - here)))
        if there == band[0]:
            return band
        band.append(there)
        heading = there - here


def gap(stroke, polygon):
    """The distance from a stroke to a polygon, which is 0 if any of it is inside."""
    drawn, sides = segments(stroke), list(edges(polygon))
    if depth(polygon, stroke[0]) >= 0 or any(
            cross(b - a, c - a) * cross(b - a, d - a) < 0 and cross(d - c, a - c) * cross(d - c, b - c) < 0
            for a, b in drawn for c, d in sides):
        return 0
    return min([distance_to(sides, p) for p in stroke] + [distance_to(drawn, p) for p in polygon])


class Pose(namedtuple("Pose", "at turn")):
    """Where a shape is. It's multiplied by `turn`, whose length is 1, and then moved."""

    def place(self, points):
        return [p * self.turn + self.at for p in points]

    def local(self, p):
        return (p - self.at) / self.turn


def placements(stroke, outline):
    """Each face-up pose in which a stroke of four or more points is a stretch of the outline."""
    drawn = stroke[1:-1]  # Its ends may be partway along an edge.
    found = []
    for first in range(len(outline)):
        before, *own, after = (outline[(first + i) % len(outline)] for i in range(len(stroke)))
        here, there = sum(own) / len(own), sum(drawn) / len(drawn)
        turn = sum((p - here).conjugate() * (q - there) for p, q in zip(own, drawn)) or 1
        pose = Pose(there - here * turn / abs(turn), turn / abs(turn))
        ends = ((stroke[0], before, own[0]), (stroke[-1], after, own[-1]))

        # The sheet's rounding can tilt a short stretch, which moves a long end by more.
        tilt = 0.05 / max(abs(p - own[0]) for p in own)
        if (all(abs(p - q) < 0.04 for p, q in zip(pose.place(own), drawn))
                and all(distance_to([(a, b)], pose.local(p)) < 0.04 + tilt * abs(a - b) for p, a, b in ends)):
            found.append(pose)
    return found
