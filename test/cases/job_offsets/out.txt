# Corrected dimensions, in mm and degrees
revolute  j1  theta=0           d=290       a=0          alpha=-90  beta=0
revolute  j2  theta=-89.617268  d=0         a=270        alpha=0    beta=0
revolute  j3  theta=-0.042691   d=0         a=70         alpha=-90  beta=0
revolute  j4  theta=0.043914    d=302       a=0          alpha=90   beta=0
revolute  j5  theta=-0.440833   d=0         a=0          alpha=-90  beta=0
revolute  j6  theta=180         d=72        a=0          alpha=0    beta=0
tool          x=58.860173       y=25.79772  z=90.086799

# RMS miss on the checking poses: 0.7875 mm before, 0.3489 mm after
#
# The device's frame, seen from the arm's base
#   x=1198.8126  y=-404.1417    z=300.4628    mm
#   roll=0.9736  pitch=-2.0287  yaw=159.8053  deg
#
# Not revealed, so kept at nominal (2)
#   j1.theta    0  deg  can't be told from the device's frame
#   j6.theta  180  deg  can't be told from tool.x, tool.y
#
# Held at nominal (24)
#   j1.d      290  mm
#   j1.a        0  mm
#   j1.alpha  -90  deg
#   j1.beta     0  deg
#   j2.d        0  mm
#   j2.a      270  mm
#   j2.alpha    0  deg
#   j2.beta     0  deg
#   j3.d        0  mm
#   j3.a       70  mm
#   j3.alpha  -90  deg
#   j3.beta     0  deg
#   j4.d      302  mm
#   j4.a        0  mm
#   j4.alpha   90  deg
#   j4.beta     0  deg
#   j5.d        0  mm
#   j5.a        0  mm
#   j5.alpha  -90  deg
#   j5.beta     0  deg
#   j6.d       72  mm
#   j6.a        0  mm
#   j6.alpha    0  deg
#   j6.beta     0  deg
