Fitted to 16 poses (16 measurements), and checked on 4 poses (4 measurements).

The device's frame, seen from the arm's base
  x=1199.9882  y=-400.0461    z=299.2716    mm
  roll=0.9996  pitch=-1.9994  yaw=159.9979  deg

Revealed by the poses (11)
             nominal    fitted   change     +/-       includes any error in
  j1.a      325.0000  324.7582  -0.2418  0.0134  mm
  j1.alpha    0.0000    0.0275  +0.0275  0.0017  deg
  j1.beta     0.0000    0.0713  +0.0713  0.0038  deg
  j2.theta    0.0000    0.0343  +0.0343  0.0045  deg
  j2.a      275.0000  274.6322  -0.3678  0.0404  mm   j3.a
  j2.alpha  180.0000  180.0111  +0.0111  0.0064  deg
  j2.beta     0.0000   -0.0574  -0.0574  0.0069  deg
  j3.alpha    0.0000    0.0202  +0.0202  0.0136  deg
  j3.beta     0.0000    0.0744  +0.0744  0.0297  deg
  tool.x     40.0000   38.9310  -1.0690  0.0079  mm   j4.a, j4.beta
  tool.y      0.0000    0.7256  +0.7256  0.0089  mm   j3.theta, j4.theta, j4.alpha

Not revealed, so kept at nominal (12)
  j1.theta    0  deg  can't be told from the device's frame
  j1.d      300  mm   can't be told from the device's frame
  j2.d        0  mm   can't be told from the device's frame
  j3.theta    0  deg  can't be told from tool.y
  j3.d        0  mm   can't be told from the device's frame
  j3.a        0  mm   can't be told from j2.a
  j4.theta    0  deg  can't be told from tool.y
  j4.d       50  mm   can't be told from the device's frame
  j4.a        0  mm   can't be told from tool.x
  j4.alpha    0  deg  can't be told from the device's frame, tool.y
  j4.beta     0  deg  can't be told from the device's frame, tool.x
  tool.z     20  mm   can't be told from the device's frame

Misses, in mm
                             RMS    mean   worst  on line
  fitting poses, before   0.5768  0.5152  0.9601        5
  fitting poses, after    0.0286  0.0266  0.0577       10
  checking poses, before  1.8908  1.8892  2.0079        4
  checking poses, after   2.0342  2.0338  2.0738        3

Warning: the checking poses still miss by too much.
Check the units, the joints' directions, and that the device didn't move.

Accuracy on the checking poses didn't improve, so out.txt was not written.
