Fitted to 45 poses (45 measurements), and checked on 15 poses (15 measurements).

The device's frame, seen from the arm's base
  x=1200.0213  y=-399.9714    z=299.8330    mm
  roll=1.0031  pitch=-2.0076  yaw=160.0015  deg

Revealed by the poses (12)
             nominal    fitted   change     +/-       includes any error in
  j1.a        0.0000    0.0461  +0.0461  0.0588  mm
  j1.alpha  -90.0000  -89.9957  +0.0043  0.0102  deg
  j2.theta  -90.0000  -90.0006  -0.0006  0.0359  deg
  j2.a      270.0000  270.0447  +0.0447  0.0482  mm
  j2.alpha    0.0000   -0.0789  -0.0789  0.0732  deg  j4.theta, j4.beta
  j2.beta     0.0000   -0.0511  -0.0511  0.0386  deg  j4.theta, j4.beta
  j3.theta    0.0000    0.0130  +0.0130  0.0132  deg  j3.a, j3.beta, j4.theta and 2 more
  j4.d      302.0000  301.9516  -0.0484  0.0538  mm   j3.a, j3.beta, j4.theta and 2 more
  j4.alpha   90.0000   90.0688  +0.0688  0.0621  deg  j3.alpha, j4.theta, j4.beta
  tool.x     50.0000   59.9595  +9.9595  0.0479  mm   j3.a, j4.theta, j4.a and 7 more
  tool.y     30.0000   25.5385  -4.4615  0.3840  mm   j2.d, j3.d, j3.alpha and 6 more
  tool.z    100.0000   90.7612  -9.2388  0.0259  mm   j3.a, j4.theta, j4.a and 7 more

Not revealed, so kept at nominal (21)
  j1.theta    0  deg  can't be told from the device's frame
  j1.d      290  mm   can't be told from the device's frame
  j1.beta     0  deg  can't be told from the device's frame
  j2.d        0  mm   can't be told from tool.y
  j3.d        0  mm   can't be told from tool.y
  j3.a       70  mm   can't be told from j3.theta, j4.d, tool.x, tool.z
  j3.alpha  -90  deg  can't be told from j4.alpha, tool.y
  j3.beta     0  deg  can't be told from j3.theta, j4.d
  j4.theta    0  deg  can't be told from the device's frame, j2.alpha, j2.beta and 6 more
  j4.a        0  mm   can't be told from j3.theta, j4.d, tool.x, tool.z
  j4.beta     0  deg  can't be told from the device's frame, j2.alpha, j2.beta and 6 more
  j5.theta    0  deg  can't be told from tool.x, tool.z
  j5.d        0  mm   can't be told from tool.y
  j5.a        0  mm   can't be told from tool.x
  j5.alpha  -90  deg  can't be told from tool.y, tool.z
  j5.beta     0  deg  can't be told from tool.x, tool.z
  j6.theta  180  deg  can't be told from tool.x, tool.y
  j6.d       72  mm   can't be told from tool.z
  j6.a        0  mm   can't be told from tool.x
  j6.alpha    0  deg  can't be told from tool.y, tool.z
  j6.beta     0  deg  can't be told from tool.x, tool.z

Misses, in mm
                             RMS    mean   worst  on line
  fitting poses, before   0.0330  0.0301  0.0607       17
  fitting poses, after    0.0320  0.0295  0.0580       17
  checking poses, before  0.0359  0.0327  0.0713       30
  checking poses, after   0.0374  0.0343  0.0720       30

Accuracy on the checking poses didn't improve, so out.txt was not written.
