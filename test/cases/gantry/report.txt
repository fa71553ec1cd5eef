Fitted to 18 poses (18 measurements), and checked on 6 poses (6 measurements).

The device's frame, seen from the arm's base
  x=1198.3983  y=-403.2786    z=301.2566    mm
  roll=1.0082  pitch=-2.0011  yaw=159.8466  deg

Revealed by the poses (11)
             nominal    fitted    change     +/-       includes any error in
  j1.alpha  -90.0000  -89.9741   +0.0259  0.0119  deg
  j2.theta  -90.0000  -90.0140   -0.0140  0.0109  deg  j2.beta
  j2.alpha  -90.0000  -90.1061   -0.1061  0.0093  deg
  j3.theta    0.0000   -0.1102   -0.1102  0.0141  deg  j4.theta, j4.beta
  j3.alpha    0.0000    0.1479   +0.1479  0.0099  deg
  j3.beta     0.0000   -0.0451   -0.0451  0.0090  deg
  j4.a        0.0000   -0.7782   -0.7782  0.0126  mm
  j4.alpha   90.0000   90.0623   +0.0623  0.0077  deg
  tool.x      0.0000   80.6509  +80.6509  0.0084  mm   j5.theta, j5.a, j5.beta
  tool.y      0.0000   19.3263  +19.3263  0.0098  mm   j5.theta, j5.alpha
  tool.z      0.0000   31.0676  +31.0676  0.0157  mm   j5.d, j5.alpha, j5.beta

Not revealed, so kept at nominal (17)
  j1.theta  0  deg  can't be told from the device's frame
  j1.d      0  mm   can't be told from the device's frame
  j1.a      0  mm   can't be told from the device's frame
  j1.beta   0  deg  can't be told from the device's frame
  j2.d      0  mm   can't be told from the device's frame
  j2.a      0  mm   can't be told from the device's frame
  j2.beta   0  deg  can't be told from j2.theta
  j3.d      0  mm   can't be told from the device's frame
  j3.a      0  mm   can't be told from the device's frame
  j4.theta  0  deg  can't be told from j3.theta
  j4.d      0  mm   can't be told from the device's frame
  j4.beta   0  deg  can't be told from j3.theta
  j5.theta  0  deg  can't be told from tool.x, tool.y
  j5.d      0  mm   can't be told from tool.z
  j5.a      0  mm   can't be told from tool.x
  j5.alpha  0  deg  can't be told from tool.y, tool.z
  j5.beta   0  deg  can't be told from tool.x, tool.z

Misses, in mm
                             RMS    mean   worst  on line
  fitting poses, before   0.4279  0.3887  0.7514       11
  fitting poses, after    0.0323  0.0294  0.0517        3
  checking poses, before  0.5945  0.5681  0.8806       13
  checking poses, after   0.0373  0.0337  0.0580       25

Accuracy on the checking poses improved. Wrote out.txt.
