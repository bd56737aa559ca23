"""Races a shape up the stairs, on a grid of positions and angles."""
import math

from .shapes import along, crossings, depth, edges

DOT = 0.5  # mm between the dots of the bitmaps that the race is run on
ANGLES = 360


def recut(polygon, extra):
    """Points along the edge that scissors leave if they run `extra` mm outside the line."""
    ring = [abs(extra) * 1j ** (k / 3) for k in range(12)]
    points = [p + step for p in polygon for step in ring]
    for a, b in edges(polygon):
        normal = (b - a) / abs(b - a) * 1j * extra
        points += [p + side for p in along([(a, b)], 0.7) for side in (normal, -normal)]
    exact = [p for p in points if abs(depth(polygon, p) + extra) < 0.02]
    return list({complex(p.real // 0.7, p.imag // 0.7): p for p in exact}.values())


def gets_through(stairs, polygon, extra, line=None):
    """Whether the polygon's origin gets from the start to the finish, or to another line across the floor.

    It tries every position and angle. Each bitmap is one big number, with a bit for each position.
    """
    columns = int(280 / DOT)

    def bit(p):
        return round(p.imag / DOT) * columns + round(p.real / DOT)

    def bitmap(shape):
        bits = 0
        for row in range(int(297 / DOT)):
            xs = [math.ceil(x / DOT) for x in crossings(shape, row * DOT)]
            for left, right in zip(xs[::2], xs[1::2]):
                bits |= ((1 << right - left) - 1) << row * columns + left
        return bits

    ends = stairs.start, line or stairs.finish
    start, finish = (sum({1 << bit(p) for p in along([end], 0.2)}) for end in ends)
    floor = bitmap(stairs.floor) | start | finish
    solid = bitmap(stairs.walls[0]) | bitmap(stairs.walls[1])

    assert depth(polygon, 0j) > 10, "the origin isn't in the body"
    rim = recut(polygon, extra)
    free = []
    for angle in range(ANGLES):
        blocked = 0
        for offset in {bit(p * 1j ** (4 * angle / ANGLES)) for p in rim}:
            blocked |= solid >> offset if offset >= 0 else solid << -offset
        free.append(floor & ~blocked)

    reached = [bits & start for bits in free]
    fresh = reached[:]
    assert any(reached), "it doesn't even fit on the stairs"
    while any(fresh):
        if any(bits & finish for bits in fresh if bits):
            return True
        spread = [bits << 1 | bits >> 1 | bits << columns | bits >> columns | fresh[i - 1] | fresh[(i + 1) % ANGLES]
                  for i, bits in enumerate(fresh)]
        for i, bits in enumerate(spread):
            fresh[i] = bits and bits & free[i] & ~reached[i]
            if fresh[i]:
                reached[i] |= fresh[i]
    return False
