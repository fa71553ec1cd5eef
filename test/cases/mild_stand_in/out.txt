# Corrected dimensions, in mm and degrees
revolute   j1  theta=0          d=300  a=325.554277  alpha=-0.133785   beta=0
revolute   j2  theta=-0.013865  d=0    a=276.249318  alpha=179.938511  beta=-0.00186
prismatic  j3  theta=0          d=0    a=0           alpha=0           beta=0

# RMS miss on the checking poses: 0.2069 mm before, 0.0377 mm after
#
# The device's frame, seen from the arm's base
#   x=1200.6766  y=-398.0705    z=299.0611    mm
#   roll=0.9945  pitch=-2.0017  yaw=160.0942  deg
#
# Not revealed, so kept at nominal (9)
#   j1.theta    0  deg  can't be told from the device's frame
#   j1.d      300  mm   can't be told from the device's frame
#   j1.beta     0  deg  shows too weakly in these poses
#   j2.d        0  mm   can't be told from the device's frame
#   j3.theta    0  deg  doesn't move the tool in these poses
#   j3.d        0  mm   can't be told from the device's frame
#   j3.a        0  mm   can't be told from j2.a
#   j3.alpha    0  deg  doesn't move the tool in these poses
#   j3.beta     0  deg  doesn't move the tool in these poses
