"""Prints COUNT measurements of the arm in examples/arm.txt, as it was really built.

Usage: simulate.py COUNT NOISE

It shares nothing with the program, and uses the textbook's Denavit-Hartenberg matrix.
examples/poses.csv is its output for 80 and 0.02. examples/check.csv has the last nine rows for 90.
"""
import random
import sys
from math import cos, radians, sin

# theta, d, a, alpha
LINKS = [
    (0, 290, 0.4, -90),
    (-89.7, 0, 269.1, 0),
    (-0.15, 0, 70, -90.08),
    (0, 303.2, 0, 90),
    (-0.2, 0, 0, -90),
    (180, 72, 0, 0),
]
TOOL = (60, 25, 90.7)
SPANS = [160, 80, 70, 160, 110, 180]
DEVICE_AT = (1800, -600, 350)
ROLL, PITCH, YAW = 1, -2, 160


def cos_sin(degrees):
    return cos(radians(degrees)), sin(radians(degrees))


def tool_position(readings):
    x, y, z = TOOL
    for (theta, d, a, alpha), reading in reversed(list(zip(LINKS, readings))):
        ct, st = cos_sin(theta + reading)
        ca, sa = cos_sin(alpha)
        x, y, z = (
            ct * x - st * ca * y + st * sa * z + a * ct,
            st * x + ct * ca * y - ct * sa * z + a * st,
            sa * y + ca * z + d,
        )
    return x, y, z


def turn(u, v, degrees):
    c, s = cos_sin(degrees)
    return c * u - s * v, s * u + c * v


def seen_by_device(point):
    x, y, z = (coordinate - origin for coordinate, origin in zip(point, DEVICE_AT))
    x, y = turn(x, y, -YAW)
    z, x = turn(z, x, -PITCH)
    y, z = turn(y, z, -ROLL)
    return x, y, z


count, noise = int(sys.argv[1]), float(sys.argv[2])
rng = random.Random(1)
print("j1,j2,j3,j4,j5,j6,x,y,z")
for row in range(count):
    # Every tenth measurement returns to the home pose, give or take the encoders' jitter.
    spans = [0.01] * 6 if row % 10 == 0 else SPANS
    readings = [round(rng.uniform(-span, span), 3) for span in spans]
    point = [round(each + rng.gauss(0, noise), 6) for each in seen_by_device(tool_position(readings))]
    print(*readings, *point, sep=",")
