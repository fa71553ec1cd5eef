# Corrected dimensions, in mm and degrees
revolute  j1  theta=0           d=290         a=-0.019586   alpha=-90.030104  beta=0
revolute  j2  theta=-90.076448  d=0.51177     a=269.796063  alpha=-0.037208   beta=0.052815
revolute  j3  theta=-0.014162   d=0           a=68.707805   alpha=-89.968625  beta=0
revolute  j4  theta=0.044819    d=301.481134  a=-0.384728   alpha=90.064311   beta=0
revolute  j5  theta=-0.012492   d=0.017703    a=-0.710581   alpha=-90.024292  beta=0
revolute  j6  theta=180         d=72          a=0           alpha=0           beta=0
tool          x=60.459447       y=24.839409   z=90.482575

# RMS miss on the checking poses: 1.8054 mm before, 0.0592 mm after
#
# The device's frame, seen from the arm's base
#   x=1200.2217  y=-399.3827    z=300.4481    mm
#   roll=0.9994  pitch=-1.9978  yaw=160.0291  deg
#
# Not revealed, so kept at nominal (12)
#   j1.theta    0  deg  can't be told from the device's frame
#   j1.d      290  mm   can't be told from the device's frame
#   j1.beta     0  deg  can't be told from the device's frame
#   j3.d        0  mm   can't be told from j2.d
#   j3.beta     0  deg  can't be told from j3.theta, j4.d
#   j4.beta     0  deg  can't be told from j4.theta
#   j5.beta     0  deg  can't be told from j5.theta
#   j6.theta  180  deg  can't be told from tool.x, tool.y
#   j6.d       72  mm   can't be told from tool.z
#   j6.a        0  mm   can't be told from tool.x
#   j6.alpha    0  deg  can't be told from tool.y, tool.z
#   j6.beta     0  deg  can't be told from tool.x, tool.z
