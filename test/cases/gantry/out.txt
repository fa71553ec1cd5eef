# Corrected dimensions, in mm and degrees
prismatic  j1  theta=0           d=0          a=0          alpha=-89.974066  beta=0
prismatic  j2  theta=-90.014026  d=0          a=0          alpha=-90.106121  beta=0
prismatic  j3  theta=-0.11018    d=0          a=0          alpha=0.147915    beta=-0.04514
revolute   j4  theta=0           d=0          a=-0.77815   alpha=90.062317   beta=0
revolute   j5  theta=0           d=0          a=0          alpha=0           beta=0
tool           x=80.650854       y=19.326335  z=31.067611

# RMS miss on the checking poses: 0.5945 mm before, 0.0373 mm after
#
# The device's frame, seen from the arm's base
#   x=1198.3983  y=-403.2786    z=301.2566    mm
#   roll=1.0082  pitch=-2.0011  yaw=159.8466  deg
#
# Not revealed, so kept at nominal (17)
#   j1.theta  0  deg  can't be told from the device's frame
#   j1.d      0  mm   can't be told from the device's frame
#   j1.a      0  mm   can't be told from the device's frame
#   j1.beta   0  deg  can't be told from the device's frame
#   j2.d      0  mm   can't be told from the device's frame
#   j2.a      0  mm   can't be told from the device's frame
#   j2.beta   0  deg  can't be told from j2.theta
#   j3.d      0  mm   can't be told from the device's frame
#   j3.a      0  mm   can't be told from the device's frame
#   j4.theta  0  deg  can't be told from j3.theta
#   j4.d      0  mm   can't be told from the device's frame
#   j4.beta   0  deg  can't be told from j3.theta
#   j5.theta  0  deg  can't be told from tool.x, tool.y
#   j5.d      0  mm   can't be told from tool.z
#   j5.a      0  mm   can't be told from tool.x
#   j5.alpha  0  deg  can't be told from tool.y, tool.z
#   j5.beta   0  deg  can't be told from tool.x, tool.z
