Fitted to 24 poses (24 measurements), and checked on 5 poses (5 measurements).

The device's frame, seen from the arm's base
  x=1200.5349  y=-398.3925    z=300.9028    mm
  roll=1.0018  pitch=-1.9997  yaw=160.0771  deg

Revealed by the poses (21)
             nominal    fitted   change     +/-       includes any error in
  j1.a        0.0000   -0.3833  -0.3833  0.0073  mm
  j1.alpha  -90.0000  -89.9963  +0.0037  0.0011  deg
  j2.theta  -90.0000  -90.0031  -0.0031  0.0015  deg
  j2.d        0.0000    0.0434  +0.0434  0.0134  mm   j3.d
  j2.a      270.0000  270.1599  +0.1599  0.0055  mm
  j2.alpha    0.0000   -0.1037  -0.1037  0.0016  deg
  j2.beta     0.0000    0.0999  +0.0999  0.0009  deg
  j3.theta    0.0000    0.1053  +0.1053  0.0026  deg  j3.beta
  j3.a       70.0000   69.9686  -0.0314  0.0159  mm
  j3.alpha  -90.0000  -90.0757  -0.0757  0.0021  deg
  j4.theta    0.0000   -0.0912  -0.0912  0.0018  deg  j4.beta
  j4.d      302.0000  302.0831  +0.0831  0.0068  mm   j3.beta
  j4.a        0.0000    0.5951  +0.5951  0.0052  mm
  j4.alpha   90.0000   90.0156  +0.0156  0.0035  deg
  j5.theta    0.0000   -0.0966  -0.0966  0.0098  deg  j5.beta
  j5.d        0.0000   -0.6861  -0.6861  0.0184  mm
  j5.a        0.0000    0.2171  +0.2171  0.0279  mm
  j5.alpha  -90.0000  -90.0681  -0.0681  0.0066  deg
  tool.x     60.0000   59.2425  -0.7575  0.0050  mm   j6.theta, j6.a, j6.beta
  tool.y     25.0000   24.6955  -0.3045  0.0052  mm   j6.theta, j6.alpha
  tool.z     90.0000   90.7980  +0.7980  0.0095  mm   j6.d, j6.alpha, j6.beta

Not revealed, so kept at nominal (12)
  j1.theta    0  deg  can't be told from the device's frame
  j1.d      290  mm   can't be told from the device's frame
  j1.beta     0  deg  can't be told from the device's frame
  j3.d        0  mm   can't be told from j2.d
  j3.beta     0  deg  can't be told from j3.theta, j4.d
  j4.beta     0  deg  can't be told from j4.theta
  j5.beta     0  deg  can't be told from j5.theta
  j6.theta  180  deg  can't be told from tool.x, tool.y
  j6.d       72  mm   can't be told from tool.z
  j6.a        0  mm   can't be told from tool.x
  j6.alpha    0  deg  can't be told from tool.y, tool.z
  j6.beta     0  deg  can't be told from tool.x, tool.z

Misses, in mm
                               RMS      mean     worst  on line
  fitting poses, before     1.1632    0.9951    2.8433       12
  fitting poses, after      0.0207    0.0190    0.0341       23
  checking poses, before  100.0840  100.0839  100.2458        4
  checking poses, after   100.0056  100.0056  100.0209        5

Warning: the checking poses still miss by too much.
Check the units, the joints' directions, and that the device didn't move.

The remaining miss is too large to trust, so out.txt was not written.
