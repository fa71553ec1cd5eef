# Corrected dimensions, in mm and degrees
revolute  j1  theta=0          d=89.159     a=0.033365     alpha=89.940773  beta=0
revolute  j2  theta=0.004879   d=-0.801234  a=-425.717225  alpha=0.016056   beta=0.007452
revolute  j3  theta=0.044857   d=0          a=-392.26867   alpha=-0.017775  beta=-0.113397
revolute  j4  theta=0.030545   d=109.15     a=1.200033     alpha=90.032432  beta=0
revolute  j5  theta=-0.244966  d=94.710255  a=0            alpha=-90        beta=0
revolute  j6  theta=0          d=82.646989  a=0.043561     alpha=0          beta=0

# RMS miss on the checking poses: 25.0429 mm before, 24.9895 mm after
#
# The device's frame, seen from the arm's base
#   x=1199.8901  y=-400.3502    z=299.2814    mm
#   roll=0.9994  pitch=-1.9990  yaw=159.9832  deg
#
# Not revealed, so kept at nominal (12)
#   j1.theta       0  deg  can't be told from the device's frame
#   j1.d      89.159  mm   can't be told from the device's frame
#   j1.beta        0  deg  can't be told from the device's frame
#   j3.d           0  mm   can't be told from j2.d
#   j4.d      109.15  mm   can't be told from j2.d
#   j4.beta        0  deg  can't be told from j4.theta
#   j5.a           0  mm   can't be told from j5.theta
#   j5.alpha     -90  deg  can't be told from j5.d
#   j5.beta        0  deg  can't be told from j5.theta
#   j6.theta       0  deg  doesn't move the tool in these poses
#   j6.alpha       0  deg  doesn't move the tool in these poses
#   j6.beta        0  deg  doesn't move the tool in these poses
#
# Warning: line 3 misses far more than most. Measure it again.
