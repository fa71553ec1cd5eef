Fitted to 18 poses (18 measurements), and checked on 6 poses (6 measurements).

The device's frame, seen from the arm's base
  x=1198.6528  y=-404.0216    z=299.2918    mm
  roll=0.9998  pitch=-1.9997  yaw=159.8079  deg

Revealed by the poses (21)
             nominal    fitted   change     +/-       includes any error in
  j1.a        0.0000    0.0492  +0.0492  0.0091  mm
  j1.alpha  -90.0000  -90.0587  -0.0587  0.0014  deg
  j2.theta  -90.0000  -90.0001  -0.0001  0.0025  deg
  j2.d        0.0000   -0.9260  -0.9260  0.0434  mm   j3.d
  j2.a      270.0000  269.2949  -0.7051  0.0133  mm
  j2.alpha    0.0000    0.0158  +0.0158  0.0041  deg
  j2.beta     0.0000    0.0064  +0.0064  0.0016  deg
  j3.theta    0.0000    0.1739  +0.1739  0.0069  deg  j3.beta
  j3.a       70.0000   70.0310  +0.0310  0.0448  mm
  j3.alpha  -90.0000  -90.0114  -0.0114  0.0058  deg
  j4.theta    0.0000    0.0352  +0.0352  0.0028  deg  j4.beta
  j4.d      302.0000  301.9873  -0.0127  0.0122  mm   j3.beta
  j4.a        0.0000    1.2082  +1.2082  0.0142  mm
  j4.alpha   90.0000   90.0239  +0.0239  0.0083  deg
  j5.theta    0.0000    0.0693  +0.0693  0.0191  deg  j5.beta
  j5.d        0.0000    0.1472  +0.1472  0.0384  mm
  j5.a        0.0000    0.4212  +0.4212  0.0521  mm
  j5.alpha  -90.0000  -90.0539  -0.0538  0.0167  deg
  tool.x     60.0000   60.1169  +0.1169  0.0107  mm   j6.theta, j6.a, j6.beta
  tool.y     20.0000   25.5895  +5.5895  0.0111  mm   j6.theta, j6.alpha
  tool.z    100.0000   90.3794  -9.6206  0.0199  mm   j6.d, j6.alpha, j6.beta

Not revealed, so kept at nominal (12)
  j1.theta    0  deg  can't be told from the device's frame
  j1.d      290  mm   can't be told from the device's frame
  j1.beta     0  deg  can't be told from the device's frame
  j3.d        0  mm   can't be told from j2.d
  j3.beta     0  deg  can't be told from j3.theta, j4.d
  j4.beta     0  deg  can't be told from j4.theta
  j5.beta     0  deg  can't be told from j5.theta
  j6.theta  180  deg  can't be told from tool.x, tool.y
  j6.d       72  mm   can't be told from tool.z
  j6.a        0  mm   can't be told from tool.x
  j6.alpha    0  deg  can't be told from tool.y, tool.z
  j6.beta     0  deg  can't be told from tool.x, tool.z

Misses, in mm
                             RMS    mean   worst  on line
  fitting poses, before   1.0706  0.9836  1.6826        9
  fitting poses, after    0.0255  0.0216  0.0607       15
  checking poses, before  1.6813  1.5477  2.4985       21
  checking poses, after   0.0623  0.0595  0.0855       21

Accuracy on the checking poses improved. Wrote out.txt.
