# Corrected dimensions, in mm and degrees
revolute   j1  theta=0        d=300        a=335.663525  alpha=0.217926    beta=0.226277
revolute   j2  theta=3.78402  d=0          a=272.389644  alpha=180.594936  beta=1.101999
prismatic  j3  theta=0        d=0          a=0           alpha=-0.285967   beta=0
revolute   j4  theta=0        d=50         a=0           alpha=0           beta=0
tool           x=38.371886    y=-0.108068  z=20

# RMS miss on the checking poses: 13.0719 mm before, 3.4363 mm after
#
# The device's frame, seen from the arm's base
#   x=1200.9814  y=-398.9407    z=295.3164    mm
#   roll=1.0451  pitch=-2.1319  yaw=160.0906  deg
#
# Not revealed, so kept at nominal (13)
#   j1.theta    0  deg  can't be told from the device's frame
#   j1.d      300  mm   can't be told from the device's frame
#   j2.d        0  mm   can't be told from the device's frame
#   j3.theta    0  deg  can't be told from tool.y
#   j3.d        0  mm   can't be told from the device's frame
#   j3.a        0  mm   can't be told from j2.a
#   j3.beta     0  deg  shows too weakly in these poses
#   j4.theta    0  deg  can't be told from tool.y
#   j4.d       50  mm   can't be told from the device's frame
#   j4.a        0  mm   can't be told from tool.x
#   j4.alpha    0  deg  can't be told from tool.y
#   j4.beta     0  deg  can't be told from the device's frame, tool.x
#   tool.z     20  mm   can't be told from the device's frame
