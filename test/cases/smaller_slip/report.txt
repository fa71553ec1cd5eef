Fitted to 24 poses (24 measurements), and checked on 8 poses (8 measurements).

The device's frame, seen from the arm's base
  x=1200.9814  y=-398.9407    z=295.3164    mm
  roll=1.0451  pitch=-2.1319  yaw=160.0906  deg

Revealed by the poses (10)
             nominal    fitted    change     +/-       includes any error in
  j1.a      325.0000  335.6635  +10.6635  0.7538  mm
  j1.alpha    0.0000    0.2179   +0.2179  0.0895  deg  j3.beta
  j1.beta     0.0000    0.2263   +0.2263  0.1893  deg
  j2.theta    0.0000    3.7840   +3.7840  0.2707  deg  j3.beta
  j2.a      275.0000  272.3896   -2.6104  1.3937  mm   j3.a, j3.beta
  j2.alpha  180.0000  180.5949   +0.5949  0.4488  deg  j3.beta
  j2.beta     0.0000    1.1020   +1.1020  0.4381  deg  j3.beta
  j3.alpha    0.0000   -0.2860   -0.2860  0.7587  deg  j3.beta
  tool.x     40.0000   38.3719   -1.6281  0.3538  mm   j4.a, j4.beta
  tool.y      0.0000   -0.1081   -0.1081  0.3937  mm   j3.theta, j4.theta, j4.alpha

Not revealed, so kept at nominal (13)
  j1.theta    0  deg  can't be told from the device's frame
  j1.d      300  mm   can't be told from the device's frame
  j2.d        0  mm   can't be told from the device's frame
  j3.theta    0  deg  can't be told from tool.y
  j3.d        0  mm   can't be told from the device's frame
  j3.a        0  mm   can't be told from j2.a
  j3.beta     0  deg  shows too weakly in these poses
  j4.theta    0  deg  can't be told from tool.y
  j4.d       50  mm   can't be told from the device's frame
  j4.a        0  mm   can't be told from tool.x
  j4.alpha    0  deg  can't be told from tool.y
  j4.beta     0  deg  can't be told from the device's frame, tool.x
  tool.z     20  mm   can't be told from the device's frame

Misses, in mm
                              RMS     mean    worst  on line
  fitting poses, before   10.0883   9.2507  16.9641        6
  fitting poses, after     2.1660   1.9803   3.6596       25
  checking poses, before  13.0719  11.6338  20.6675        5
  checking poses, after    3.4363   3.1467   5.8515       28

Accuracy on the checking poses improved. Wrote out.txt.
