# Corrected dimensions, in mm and degrees
revolute  j1  theta=0           d=290         a=-0.360289   alpha=-89.953559  beta=0
revolute  j2  theta=-89.999633  d=-0.158705   a=269.595667  alpha=-0.092265   beta=0
revolute  j3  theta=0.120038    d=0           a=69.839805   alpha=-89.869247  beta=0
revolute  j4  theta=-0.199819   d=303.132366  a=-0.766096   alpha=90.049375   beta=0
revolute  j5  theta=-0.053321   d=0.718447    a=0.489897    alpha=-90.054218  beta=0
revolute  j6  theta=180         d=72          a=0           alpha=0           beta=0
tool          x=59.098966       y=24.880543   z=89.482348

# RMS miss on the checking poses: 1.4698 mm before, 0.1367 mm after
#
# The device's frame, seen from the arm's base
#   x=1198.9409  y=-403.1459    z=300.6801    mm
#   roll=1.0005  pitch=-2.0019  yaw=159.8499  deg
#
# Not revealed, so kept at nominal (7)
#   j1.theta    0  deg  can't be told from the device's frame
#   j1.d      290  mm   can't be told from the device's frame
#   j3.d        0  mm   can't be told from j2.d
#   j6.theta  180  deg  can't be told from tool.x, tool.y
#   j6.d       72  mm   can't be told from tool.z
#   j6.a        0  mm   can't be told from tool.x
#   j6.alpha    0  deg  can't be told from tool.y, tool.z
#
# Held at nominal (6)
#   j1.beta  0  deg
#   j2.beta  0  deg
#   j3.beta  0  deg
#   j4.beta  0  deg
#   j5.beta  0  deg
#   j6.beta  0  deg
