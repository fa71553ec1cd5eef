# Corrected dimensions, in mm and degrees
revolute  j1  theta=0           d=290         a=0.026921    alpha=-90.060544  beta=0
revolute  j2  theta=-89.997701  d=-0.961491   a=269.284257  alpha=0.016776    beta=0.010895
revolute  j3  theta=0.164308    d=0           a=69.997815   alpha=-90.005729  beta=0
revolute  j4  theta=0.031378    d=302.014501  a=1.19037     alpha=90.01529    beta=0
revolute  j5  theta=-0.014143   d=0.527736    a=0           alpha=-90.117997  beta=0
revolute  j6  theta=177.976601  d=71.994241   a=-0.002406   alpha=0           beta=0
tool          x=5               y=0           z=200

# RMS miss on the checking poses: 1.1778 mm before, 0.0239 mm after
#
# The device's frame, seen from the arm's base
#   x=1198.6603  y=-403.9840    z=299.2814    mm
#   roll=0.9997  pitch=-1.9995  yaw=159.8094  deg
#
# Not revealed, so kept at nominal (9)
#   j1.theta    0  deg  can't be told from the device's frame
#   j1.d      290  mm   can't be told from the device's frame
#   j1.beta     0  deg  can't be told from the device's frame
#   j3.d        0  mm   can't be told from j2.d
#   j3.beta     0  deg  can't be told from j3.theta, j4.d
#   j4.beta     0  deg  can't be told from j4.theta
#   j5.a        0  mm   can't be told from j5.theta, j5.d, j5.alpha
#   j5.beta     0  deg  can't be told from j5.theta
#   j6.beta     0  deg  can't be told from j6.d, j6.a
#
# Held at nominal (4)
#   j6.alpha    0  deg
#   tool.x      5  mm
#   tool.y      0  mm
#   tool.z    200  mm
