Fitted to 12 poses (12 measurements), and checked on 4 poses (4 measurements).

The device's frame, seen from the arm's base
  x=1200.0121  y=-399.9765    z=300.0840    mm
  roll=0.9957  pitch=-1.9972  yaw=160.0008  deg

Revealed by the poses (21)
             nominal    fitted    change     +/-       includes any error in
  j1.a        0.0000   -0.0074   -0.0074  0.0215  mm
  j1.alpha  -90.0000  -89.9958   +0.0042  0.0039  deg
  j2.theta  -90.0000  -90.0013   -0.0013  0.0051  deg
  j2.d        0.0000    0.0275   +0.0275  0.0735  mm   j3.d
  j2.a      270.0000  269.9977   -0.0023  0.0177  mm
  j2.alpha    0.0000   -0.0012   -0.0012  0.0066  deg
  j2.beta     0.0000   -0.0013   -0.0013  0.0035  deg
  j3.theta    0.0000    0.0050   +0.0050  0.0204  deg  j3.beta
  j3.a       70.0000   70.0687   +0.0687  0.1410  mm
  j3.alpha  -90.0000  -89.9989   +0.0011  0.0107  deg
  j4.theta    0.0000   -0.0075   -0.0075  0.0098  deg  j4.beta
  j4.d      302.0000  302.0051   +0.0051  0.0299  mm   j3.beta
  j4.a        0.0000   -0.0029   -0.0029  0.0463  mm
  j4.alpha   90.0000   89.9918   -0.0082  0.0182  deg
  j5.theta    0.0000    0.0171   +0.0171  0.0351  deg  j5.beta
  j5.d        0.0000    0.0418   +0.0418  0.0544  mm
  j5.a        0.0000    0.0497   +0.0497  0.0871  mm
  j5.alpha  -90.0000  -90.0059   -0.0059  0.0225  deg
  tool.x     60.0000   59.9964   -0.0036  0.0267  mm   j6.theta, j6.a, j6.beta
  tool.y     20.0000   24.9754   +4.9754  0.0223  mm   j6.theta, j6.alpha
  tool.z    100.0000   89.9876  -10.0124  0.0231  mm   j6.d, j6.alpha, j6.beta

Not revealed, so kept at nominal (12)
  j1.theta    0  deg  can't be told from the device's frame
  j1.d      290  mm   can't be told from the device's frame
  j1.beta     0  deg  can't be told from the device's frame
  j3.d        0  mm   can't be told from j2.d
  j3.beta     0  deg  can't be told from j3.theta, j4.d
  j4.beta     0  deg  can't be told from j4.theta
  j5.beta     0  deg  can't be told from j5.theta
  j6.theta  180  deg  can't be told from tool.x, tool.y
  j6.d       72  mm   can't be told from tool.z
  j6.a        0  mm   can't be told from tool.x
  j6.alpha    0  deg  can't be told from tool.y, tool.z
  j6.beta     0  deg  can't be told from tool.x, tool.z

Misses, in mm
                             RMS    mean   worst  on line
  fitting poses, before   0.0314  0.0279  0.0556       10
  fitting poses, after    0.0251  0.0229  0.0406        6
  checking poses, before  0.0329  0.0310  0.0495        3
  checking poses, after   0.0578  0.0545  0.0861        3

Accuracy on the checking poses didn't improve, so out.txt was not written.
