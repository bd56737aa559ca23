"""Plane geometry for the checker. A point is a complex number, and a polygon is a list of them."""
import math


def edges(polygon):
    return zip(polygon, polygon[1:] + polygon[:1])


def along(pairs, spacing):
    for a, b in pairs:
        steps = math.ceil(abs(b - a) / spacing)
        yield from (a + (b - a) * i / steps for i in range(steps))


def crossings(polygon, y):
    return sorted(a.real + (b.real - a.real) * (y - a.imag) / (b.imag - a.imag)
                  for a, b in edges(polygon) if (a.imag > y) != (b.imag > y))


def depth(polygon, p):
    """How far inside the polygon p is. It's negative outside."""
    nearest = min(abs(a + (b - a) * min(1, max(0, ((p - a) / (b - a)).real)) - p) for a, b in edges(polygon))
    return nearest if sum(x > p.real for x in crossings(polygon, p.imag)) % 2 else -nearest


def area(polygon):
    return abs(sum((a.conjugate() * b).imag for a, b in edges(polygon))) / 2


def corners(points):
    xs, ys = [p.real for p in points], [p.imag for p in points]
    return complex(min(xs), min(ys)), complex(max(xs), max(ys))


def middle(points):
    return sum(corners(points)) / 2


def height(points):
    low, high = corners(points)
    return (high - low).imag


def within(strokes, low, high):
    """The strokes that are wholly inside a rectangle."""
    return [s for s in strokes if all(low.real <= p.real <= high.real and low.imag <= p.imag <= high.imag for p in s)]
