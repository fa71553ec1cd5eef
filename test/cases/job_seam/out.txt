# Corrected dimensions, in mm and degrees
prismatic  j1  theta=0           d=0  a=0    alpha=-89.977458  beta=0
prismatic  j2  theta=-90.000142  d=0  a=0    alpha=-90.116818  beta=0
prismatic  j3  theta=0           d=0  a=0    alpha=0           beta=0
tool           x=0               y=0  z=100

# RMS miss on the checking poses: 0.0727 mm before, 0.0415 mm after
#
# The device's frame, seen from the arm's base
#   x=1200.2703  y=-402.5860    z=301.4130    mm
#   roll=1.0139  pitch=-2.0079  yaw=159.8326  deg
#
# Not revealed, so kept at nominal (15)
#   j1.theta    0  deg  can't be told from the device's frame
#   j1.d        0  mm   can't be told from the device's frame
#   j1.a        0  mm   can't be told from the device's frame
#   j1.beta     0  deg  can't be told from the device's frame
#   j2.d        0  mm   can't be told from the device's frame
#   j2.a        0  mm   can't be told from the device's frame
#   j2.beta     0  deg  can't be told from j2.theta
#   j3.theta    0  deg  doesn't move the tool in these poses
#   j3.d        0  mm   can't be told from the device's frame
#   j3.a        0  mm   can't be told from the device's frame
#   j3.alpha    0  deg  can't be told from the device's frame
#   j3.beta     0  deg  can't be told from the device's frame
#   tool.x      0  mm   can't be told from the device's frame
#   tool.y      0  mm   can't be told from the device's frame
#   tool.z    100  mm   can't be told from the device's frame
