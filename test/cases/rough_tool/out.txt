# Corrected dimensions, in mm and degrees
revolute  j1  theta=0           d=290         a=0.049166    alpha=-90.05868   beta=0
revolute  j2  theta=-90.000052  d=-0.925967   a=269.294902  alpha=0.015785    beta=0.006446
revolute  j3  theta=0.17386     d=0           a=70.031025   alpha=-90.011366  beta=0
revolute  j4  theta=0.03519     d=301.987296  a=1.208159    alpha=90.023852   beta=0
revolute  j5  theta=0.069293    d=0.14718     a=0.421191    alpha=-90.05385   beta=0
revolute  j6  theta=180         d=72          a=0           alpha=0           beta=0
tool          x=60.116863       y=25.589455   z=90.379384

# RMS miss on the checking poses: 1.6813 mm before, 0.0623 mm after
#
# The device's frame, seen from the arm's base
#   x=1198.6528  y=-404.0216    z=299.2918    mm
#   roll=0.9998  pitch=-1.9997  yaw=159.8079  deg
#
# Not revealed, so kept at nominal (12)
#   j1.theta    0  deg  can't be told from the device's frame
#   j1.d      290  mm   can't be told from the device's frame
#   j1.beta     0  deg  can't be told from the device's frame
#   j3.d        0  mm   can't be told from j2.d
#   j3.beta     0  deg  can't be told from j3.theta, j4.d
#   j4.beta     0  deg  can't be told from j4.theta
#   j5.beta     0  deg  can't be told from j5.theta
#   j6.theta  180  deg  can't be told from tool.x, tool.y
#   j6.d       72  mm   can't be told from tool.z
#   j6.a        0  mm   can't be told from tool.x
#   j6.alpha    0  deg  can't be told from tool.y, tool.z
#   j6.beta     0  deg  can't be told from tool.x, tool.z
