# Corrected dimensions, in mm and degrees
revolute  j1  theta=0           d=290  a=0    alpha=-90  beta=0
revolute  j2  theta=-89.77729   d=0    a=270  alpha=0    beta=0
revolute  j3  theta=-0.114822   d=0    a=70   alpha=-90  beta=0
revolute  j4  theta=0.029219    d=302  a=0    alpha=90   beta=0
revolute  j5  theta=-0.078427   d=0    a=0    alpha=-90  beta=0
revolute  j6  theta=180.397609  d=72   a=0    alpha=0    beta=0
tool          x=60              y=25   z=90

# RMS miss on the checking poses: 1.3665 mm before, 0.7810 mm after
#
# The device's frame, seen from the arm's base
#   x=1199.1803  y=-401.2075    z=300.0635    mm
#   roll=1.0092  pitch=-2.0221  yaw=159.9295  deg
#
# Not revealed, so kept at nominal (1)
#   j1.theta  0  deg  can't be told from the device's frame
#
# Held at nominal (27)
#   j1.d      290  mm
#   j1.a        0  mm
#   j1.alpha  -90  deg
#   j1.beta     0  deg
#   j2.d        0  mm
#   j2.a      270  mm
#   j2.alpha    0  deg
#   j2.beta     0  deg
#   j3.d        0  mm
#   j3.a       70  mm
#   j3.alpha  -90  deg
#   j3.beta     0  deg
#   j4.d      302  mm
#   j4.a        0  mm
#   j4.alpha   90  deg
#   j4.beta     0  deg
#   j5.d        0  mm
#   j5.a        0  mm
#   j5.alpha  -90  deg
#   j5.beta     0  deg
#   j6.d       72  mm
#   j6.a        0  mm
#   j6.alpha    0  deg
#   j6.beta     0  deg
#   tool.x     60  mm
#   tool.y     25  mm
#   tool.z     90  mm
