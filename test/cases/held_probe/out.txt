# Corrected dimensions, in mm and degrees
revolute  j1  theta=0           d=290         a=-0.145519   alpha=-90.037475  beta=0
revolute  j2  theta=-89.994156  d=-0.393827   a=270.902877  alpha=-0.039384   beta=-0.101514
revolute  j3  theta=-0.199569   d=0           a=70.340448   alpha=-89.931614  beta=0
revolute  j4  theta=0.204848    d=302.973915  a=0.330039    alpha=90.113896   beta=0
revolute  j5  theta=0           d=-0.011032   a=1.045391    alpha=-89.921125  beta=0
revolute  j6  theta=180         d=72.00818    a=-0.001689   alpha=0.202596    beta=0
tool          x=5               y=0           z=200

# RMS miss on the checking poses: 3.4360 mm before, 0.0394 mm after
#
# The device's frame, seen from the arm's base
#   x=1201.3338  y=-395.9491    z=299.8686    mm
#   roll=0.9992  pitch=-2.0005  yaw=160.1930  deg
#
# Not revealed, so kept at nominal (10)
#   j1.theta    0  deg  can't be told from the device's frame
#   j1.d      290  mm   can't be told from the device's frame
#   j1.beta     0  deg  can't be told from the device's frame
#   j3.d        0  mm   can't be told from j2.d
#   j3.beta     0  deg  can't be told from j3.theta, j4.d
#   j4.beta     0  deg  can't be told from j4.theta
#   j5.theta    0  deg  can't be told from j5.d, j5.a, j5.alpha
#   j5.beta     0  deg  can't be told from j5.d, j5.a, j5.alpha
#   j6.theta  180  deg  can't be told from j6.a, j6.alpha
#   j6.beta     0  deg  can't be told from j6.d, j6.a
#
# Held at nominal (3)
#   tool.x    5  mm
#   tool.y    0  mm
#   tool.z  200  mm
