Fitted to 24 poses (24 measurements), and checked on 5 poses (5 measurements).

The device's frame, seen from the arm's base
  x=1200.2217  y=-399.3827    z=300.4481    mm
  roll=0.9994  pitch=-1.9978  yaw=160.0291  deg

Revealed by the poses (21)
             nominal    fitted   change     +/-       includes any error in
  j1.a        0.0000   -0.0196  -0.0196  0.0090  mm
  j1.alpha  -90.0000  -90.0301  -0.0301  0.0017  deg
  j2.theta  -90.0000  -90.0764  -0.0764  0.0021  deg
  j2.d        0.0000    0.5118  +0.5118  0.0281  mm   j3.d
  j2.a      270.0000  269.7961  -0.2039  0.0085  mm
  j2.alpha    0.0000   -0.0372  -0.0372  0.0024  deg
  j2.beta     0.0000    0.0528  +0.0528  0.0016  deg
  j3.theta    0.0000   -0.0142  -0.0142  0.0057  deg  j3.beta
  j3.a       70.0000   68.7078  -1.2922  0.0417  mm
  j3.alpha  -90.0000  -89.9686  +0.0314  0.0040  deg
  j4.theta    0.0000    0.0448  +0.0448  0.0028  deg  j4.beta
  j4.d      302.0000  301.4811  -0.5189  0.0096  mm   j3.beta
  j4.a        0.0000   -0.3847  -0.3847  0.0117  mm
  j4.alpha   90.0000   90.0643  +0.0643  0.0054  deg
  j5.theta    0.0000   -0.0125  -0.0125  0.0239  deg  j5.beta
  j5.d        0.0000    0.0177  +0.0177  0.0381  mm
  j5.a        0.0000   -0.7106  -0.7106  0.0637  mm
  j5.alpha  -90.0000  -90.0243  -0.0243  0.0131  deg
  tool.x     60.0000   60.4594  +0.4594  0.0092  mm   j6.theta, j6.a, j6.beta
  tool.y     25.0000   24.8394  -0.1606  0.0095  mm   j6.theta, j6.alpha
  tool.z     90.0000   90.4826  +0.4826  0.0240  mm   j6.d, j6.alpha, j6.beta

Not revealed, so kept at nominal (12)
  j1.theta    0  deg  can't be told from the device's frame
  j1.d      290  mm   can't be told from the device's frame
  j1.beta     0  deg  can't be told from the device's frame
  j3.d        0  mm   can't be told from j2.d
  j3.beta     0  deg  can't be told from j3.theta, j4.d
  j4.beta     0  deg  can't be told from j4.theta
  j5.beta     0  deg  can't be told from j5.theta
  j6.theta  180  deg  can't be told from tool.x, tool.y
  j6.d       72  mm   can't be told from tool.z
  j6.a        0  mm   can't be told from tool.x
  j6.alpha    0  deg  can't be told from tool.y, tool.z
  j6.beta     0  deg  can't be told from tool.x, tool.z

Misses, in mm
                             RMS    mean   worst  on line
  fitting poses, before   1.2007  1.1312  1.9626       25
  fitting poses, after    0.0307  0.0289  0.0510       14
  checking poses, before  1.8054  1.7960  2.0343        4
  checking poses, after   0.0592  0.0557  0.0735        3

Accuracy on the checking poses improved. Wrote out.txt.
