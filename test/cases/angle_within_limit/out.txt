# Corrected dimensions, in mm and degrees
revolute  j1  theta=0         d=0  a=299.673745  alpha=0.027231  beta=-0.073885
revolute  j2  theta=4.495381  d=0  a=199.572301  alpha=0         beta=0

# RMS miss on the checking poses: 8.3500 mm before, 0.0459 mm after
#
# The device's frame, seen from the arm's base
#   x=1199.4691  y=-401.5772    z=300.6169    mm
#   roll=1.0011  pitch=-1.9987  yaw=159.9244  deg
#
# Not revealed, so kept at nominal (5)
#   j1.theta  0  deg  can't be told from the device's frame
#   j1.d      0  mm   can't be told from the device's frame
#   j2.d      0  mm   can't be told from the device's frame
#   j2.alpha  0  deg  doesn't move the tool in these poses
#   j2.beta   0  deg  doesn't move the tool in these poses
