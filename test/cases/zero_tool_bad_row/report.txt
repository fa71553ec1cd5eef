Fitted to 12 poses (12 measurements), and checked on 4 poses (4 measurements).

The device's frame, seen from the arm's base
  x=1199.1972  y=-403.3385    z=298.7113    mm
  roll=0.9597  pitch=-2.1315  yaw=159.8202  deg

Revealed by the poses (21)
             nominal    fitted    change     +/-       includes any error in
  j1.a        0.0000   -1.1651   -1.1651  0.5321  mm
  j1.alpha  -90.0000  -90.0608   -0.0608  0.1079  deg
  j2.theta  -90.0000  -89.8870   +0.1130  0.2208  deg
  j2.d        0.0000    2.4192   +2.4192  1.4814  mm   j3.d
  j2.a      270.0000  271.4241   +1.4241  0.7524  mm
  j2.alpha    0.0000   -0.1475   -0.1475  0.2754  deg
  j2.beta     0.0000    0.1496   +0.1496  0.2043  deg
  j3.theta    0.0000   -0.2734   -0.2734  0.4254  deg  j3.beta
  j3.a       70.0000   67.1790   -2.8210  2.7829  mm
  j3.alpha  -90.0000  -90.1221   -0.1221  0.2946  deg
  j4.theta    0.0000   -0.1043   -0.1043  0.1862  deg  j4.beta
  j4.d      302.0000  304.7871   +2.7871  1.4256  mm   j3.beta
  j4.a        0.0000   -0.1384   -0.1384  0.5956  mm
  j4.alpha   90.0000   90.4684   +0.4684  0.4181  deg
  j5.theta    0.0000    0.4891   +0.4891  0.6001  deg  j5.beta
  j5.d        0.0000   -2.3085   -2.3085  1.2084  mm
  j5.a        0.0000    0.5913   +0.5913  1.8224  mm
  j5.alpha  -90.0000  -89.6362   +0.3638  0.5024  deg
  tool.x      0.0000   59.3744  +59.3744  0.4623  mm   j6.theta, j6.a, j6.beta
  tool.y      0.0000   25.1350  +25.1350  0.4170  mm   j6.theta, j6.alpha
  tool.z      0.0000   89.0254  +89.0254  0.8754  mm   j6.d, j6.alpha, j6.beta

Not revealed, so kept at nominal (12)
  j1.theta    0  deg  can't be told from the device's frame
  j1.d      290  mm   can't be told from the device's frame
  j1.beta     0  deg  can't be told from the device's frame
  j3.d        0  mm   can't be told from j2.d
  j3.beta     0  deg  can't be told from j3.theta, j4.d
  j4.beta     0  deg  can't be told from j4.theta
  j5.beta     0  deg  can't be told from j5.theta
  j6.theta  180  deg  can't be told from tool.x, tool.y
  j6.d       72  mm   can't be told from tool.z
  j6.a        0  mm   can't be told from tool.x
  j6.alpha    0  deg  can't be told from tool.y, tool.z
  j6.beta     0  deg  can't be told from tool.x, tool.z

Misses, in mm
                             RMS    mean   worst  on line
  fitting poses, before   1.8323  1.6367  3.6067        2
  fitting poses, after    0.6545  0.6059  1.2051        2
  checking poses, before  1.2741  1.2085  1.7773       11
  checking poses, after   2.2674  2.1995  2.8613       10

Warning: the checking poses still miss by too much.
Check the units, the joints' directions, and that the device didn't move.

Accuracy on the checking poses didn't improve, so out.txt was not written.
