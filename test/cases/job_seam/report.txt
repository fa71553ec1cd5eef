Fitted to 10 poses (10 measurements), and checked on 3 poses (3 measurements).

The device's frame, seen from the arm's base
  x=1200.2703  y=-402.5860    z=301.4130    mm
  roll=1.0139  pitch=-2.0079  yaw=159.8326  deg

Revealed by the poses (3)
             nominal    fitted   change     +/-       includes any error in
  j1.alpha  -90.0000  -89.9775  +0.0225  0.0164  deg
  j2.theta  -90.0000  -90.0001  -0.0001  0.0171  deg  j2.beta
  j2.alpha  -90.0000  -90.1168  -0.1168  0.0099  deg

Not revealed, so kept at nominal (15)
  j1.theta    0  deg  can't be told from the device's frame
  j1.d        0  mm   can't be told from the device's frame
  j1.a        0  mm   can't be told from the device's frame
  j1.beta     0  deg  can't be told from the device's frame
  j2.d        0  mm   can't be told from the device's frame
  j2.a        0  mm   can't be told from the device's frame
  j2.beta     0  deg  can't be told from j2.theta
  j3.theta    0  deg  doesn't move the tool in these poses
  j3.d        0  mm   can't be told from the device's frame
  j3.a        0  mm   can't be told from the device's frame
  j3.alpha    0  deg  can't be told from the device's frame
  j3.beta     0  deg  can't be told from the device's frame
  tool.x      0  mm   can't be told from the device's frame
  tool.y      0  mm   can't be told from the device's frame
  tool.z    100  mm   can't be told from the device's frame

Misses, in mm
                             RMS    mean   worst  on line
  fitting poses, before   0.0850  0.0809  0.1340        7
  fitting poses, after    0.0302  0.0290  0.0447        2
  checking poses, before  0.0727  0.0718  0.0874        4
  checking poses, after   0.0415  0.0348  0.0667        2

Accuracy on the checking poses improved. Wrote out.txt.
