# Corrected dimensions, in mm and degrees
revolute  j1  theta=0         d=89.159     a=0.020282     alpha=89.944537  beta=0
revolute  j2  theta=0.005119  d=0          a=-425.769368  alpha=0.013716   beta=0
revolute  j3  theta=0.035495  d=-0.671075  a=-392.491428  alpha=0.018824   beta=0
revolute  j4  theta=0.072859  d=109.15     a=1.251922     alpha=90.049095  beta=0
revolute  j5  theta=0         d=94.65      a=0            alpha=-90        beta=0
revolute  j6  theta=0         d=82.651236  a=0.193058     alpha=0          beta=0

# RMS miss on the checking poses: 1.4764 mm before, 0.1868 mm after
#
# The device's frame, seen from the arm's base
#   x=1199.7843  y=-400.4219    z=299.3933    mm
#   roll=0.9981  pitch=-1.9959  yaw=159.9794  deg
#
# Not revealed, so kept at nominal (5)
#   j1.theta       0  deg  can't be told from the device's frame
#   j1.d      89.159  mm   can't be told from the device's frame
#   j4.d      109.15  mm   can't be told from j3.d
#   j6.theta       0  deg  doesn't move the tool in these poses
#   j6.alpha       0  deg  doesn't move the tool in these poses
#
# Held at nominal (11)
#   j1.beta       0  deg
#   j2.d          0  mm
#   j2.beta       0  deg
#   j3.beta       0  deg
#   j4.beta       0  deg
#   j5.theta      0  deg
#   j5.d      94.65  mm
#   j5.a          0  mm
#   j5.alpha    -90  deg
#   j5.beta       0  deg
#   j6.beta       0  deg
