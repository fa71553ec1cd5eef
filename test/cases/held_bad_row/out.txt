# Corrected dimensions, in mm and degrees
revolute   j1  theta=0         d=300      a=325.257026  alpha=0    beta=0
revolute   j2  theta=0.026437  d=0        a=275         alpha=180  beta=0
prismatic  j3  theta=0         d=0        a=-0.821265   alpha=0    beta=0
revolute   j4  theta=0         d=50       a=0           alpha=0    beta=0
tool           x=41.794959     y=0.13227  z=20

# RMS miss on the checking poses: 0.5933 mm before, 0.2983 mm after
#
# The device's frame, seen from the arm's base
#   x=1199.4976  y=-401.6370    z=299.6956    mm
#   roll=0.9817  pitch=-2.0056  yaw=159.9255  deg
#
# Not revealed, so kept at nominal (5)
#   j1.theta   0  deg  can't be told from the device's frame
#   j3.d       0  mm   can't be told from the device's frame
#   j4.theta   0  deg  can't be told from tool.y
#   j4.a       0  mm   can't be told from tool.x
#   tool.z    20  mm   can't be told from the device's frame
#
# Held at nominal (13)
#   j1.d      300  mm
#   j1.alpha    0  deg
#   j1.beta     0  deg
#   j2.d        0  mm
#   j2.a      275  mm
#   j2.alpha  180  deg
#   j2.beta     0  deg
#   j3.theta    0  deg
#   j3.alpha    0  deg
#   j3.beta     0  deg
#   j4.d       50  mm
#   j4.alpha    0  deg
#   j4.beta     0  deg
#
# Warning: line 2 misses far more than most. Measure it again.
