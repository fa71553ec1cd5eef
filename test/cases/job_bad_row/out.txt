# Corrected dimensions, in mm and degrees
revolute   j1  theta=0         d=300       a=324.758188  alpha=0.027473    beta=0.071278
revolute   j2  theta=0.034297  d=0         a=274.632168  alpha=180.011105  beta=-0.057417
prismatic  j3  theta=0         d=0         a=0           alpha=0.020202    beta=0.074372
revolute   j4  theta=0         d=50        a=0           alpha=0           beta=0
tool           x=38.931003     y=0.725611  z=20

# RMS miss on the checking poses: 0.3760 mm before, 0.1853 mm after
#
# The device's frame, seen from the arm's base
#   x=1199.9882  y=-400.0461    z=299.2716    mm
#   roll=0.9996  pitch=-1.9994  yaw=159.9979  deg
#
# Not revealed, so kept at nominal (12)
#   j1.theta    0  deg  can't be told from the device's frame
#   j1.d      300  mm   can't be told from the device's frame
#   j2.d        0  mm   can't be told from the device's frame
#   j3.theta    0  deg  can't be told from tool.y
#   j3.d        0  mm   can't be told from the device's frame
#   j3.a        0  mm   can't be told from j2.a
#   j4.theta    0  deg  can't be told from tool.y
#   j4.d       50  mm   can't be told from the device's frame
#   j4.a        0  mm   can't be told from tool.x
#   j4.alpha    0  deg  can't be told from the device's frame, tool.y
#   j4.beta     0  deg  can't be told from the device's frame, tool.x
#   tool.z     20  mm   can't be told from the device's frame
#
# Warning: line 20 of check.csv misses far more than most. Measure it again.
