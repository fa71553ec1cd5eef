# Corrected dimensions, in mm and degrees
revolute   j1  theta=0          d=300       a=325.019418  alpha=-0.063953   beta=-0.094089
revolute   j2  theta=-0.003588  d=0         a=274.337029  alpha=180.016513  beta=0.004797
prismatic  j3  theta=0          d=0         a=0           alpha=-0.015269   beta=-0.158796
revolute   j4  theta=0          d=50        a=0           alpha=0           beta=0
tool           x=41.808198      y=0.153984  z=20

# RMS miss on the checking poses: 0.5375 mm before, 0.0462 mm after
#
# The device's frame, seen from the arm's base
#   x=1199.2370  y=-402.2584    z=300.0178    mm
#   roll=1.0006  pitch=-1.9973  yaw=159.8917  deg
#
# Not revealed, so kept at nominal (12)
#   j1.theta    0  deg  can't be told from the device's frame
#   j1.d      300  mm   can't be told from the device's frame
#   j2.d        0  mm   can't be told from the device's frame
#   j3.theta    0  deg  can't be told from tool.y
#   j3.d        0  mm   can't be told from the device's frame
#   j3.a        0  mm   can't be told from j2.a
#   j4.theta    0  deg  can't be told from tool.y
#   j4.d       50  mm   can't be told from the device's frame
#   j4.a        0  mm   can't be told from tool.x
#   j4.alpha    0  deg  can't be told from tool.y
#   j4.beta     0  deg  can't be told from the device's frame, tool.x
#   tool.z     20  mm   can't be told from the device's frame
