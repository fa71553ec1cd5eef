Fitted to 15 poses (15 measurements), and checked on 5 poses (5 measurements).

The device's frame, seen from the arm's base
  x=1200.6766  y=-398.0705    z=299.0611    mm
  roll=0.9945  pitch=-2.0017  yaw=160.0942  deg

Revealed by the poses (6)
             nominal    fitted   change     +/-       includes any error in
  j1.a      325.0000  325.5543  +0.5543  0.0353  mm   j1.beta
  j1.alpha    0.0000   -0.1338  -0.1338  0.0120  deg  j1.beta
  j2.theta    0.0000   -0.0139  -0.0139  0.0111  deg  j1.beta
  j2.a      275.0000  276.2493  +1.2493  0.0389  mm   j1.beta, j3.a
  j2.alpha  180.0000  179.9385  -0.0615  0.0354  deg
  j2.beta     0.0000   -0.0019  -0.0019  0.0417  deg  j1.beta

Not revealed, so kept at nominal (9)
  j1.theta    0  deg  can't be told from the device's frame
  j1.d      300  mm   can't be told from the device's frame
  j1.beta     0  deg  shows too weakly in these poses
  j2.d        0  mm   can't be told from the device's frame
  j3.theta    0  deg  doesn't move the tool in these poses
  j3.d        0  mm   can't be told from the device's frame
  j3.a        0  mm   can't be told from j2.a
  j3.alpha    0  deg  doesn't move the tool in these poses
  j3.beta     0  deg  doesn't move the tool in these poses

Misses, in mm
                             RMS    mean   worst  on line
  fitting poses, before   0.4841  0.4267  0.9005        2
  fitting poses, after    0.0333  0.0313  0.0616        6
  checking poses, before  0.2069  0.1955  0.3278        8
  checking poses, after   0.0377  0.0366  0.0477       21

Accuracy on the checking poses improved. Wrote out.txt.
