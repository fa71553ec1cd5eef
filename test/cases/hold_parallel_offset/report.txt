Fitted to 18 poses (18 measurements), and checked on 6 poses (6 measurements).

The device's frame, seen from the arm's base
  x=1199.7843  y=-400.4219    z=299.3933    mm
  roll=0.9981  pitch=-1.9959  yaw=159.9794  deg

Revealed by the poses (14)
              nominal     fitted   change     +/-       includes any error in
  j1.a         0.0000     0.0203  +0.0203  0.0613  mm   j2.beta, j3.beta, j5.theta and 2 more
  j1.alpha    90.0000    89.9445  -0.0555  0.0067  deg  j2.beta, j3.beta, j5.theta and 4 more
  j2.theta     0.0000     0.0051  +0.0051  0.0109  deg  j2.beta, j3.beta, j5.theta and 4 more
  j2.a      -425.0000  -425.7694  -0.7694  0.0691  mm   j2.beta, j3.beta, j5.theta and 2 more
  j2.alpha     0.0000     0.0137  +0.0137  0.0102  deg  j2.beta, j3.beta, j5.theta and 4 more
  j3.theta     0.0000     0.0355  +0.0355  0.0244  deg  j2.beta, j3.beta, j5.theta and 4 more
  j3.d         0.0000    -0.6711  -0.6711  0.1301  mm   j2.d, j2.beta, j3.beta and 6 more
  j3.a      -392.2500  -392.4914  -0.2414  0.0704  mm   j3.beta, j5.theta, j5.a, j5.beta
  j3.alpha     0.0000     0.0188  +0.0188  0.0439  deg  j2.beta, j3.beta, j5.theta and 4 more
  j4.theta     0.0000     0.0729  +0.0729  0.0372  deg  j2.beta, j3.beta, j4.beta and 5 more
  j4.a         0.0000     1.2519  +1.2519  0.0766  mm   j3.beta, j5.theta, j5.a, j5.beta
  j4.alpha    90.0000    90.0491  +0.0491  0.0572  deg  j2.beta, j3.beta, j5.theta and 4 more
  j6.d        82.3000    82.6512  +0.3512  0.0423  mm   j2.beta, j3.beta, j5.theta and 4 more
  j6.a         0.0000     0.1931  +0.1931  0.0400  mm   j2.beta, j3.beta, j5.theta and 4 more

Not revealed, so kept at nominal (5)
  j1.theta       0  deg  can't be told from the device's frame
  j1.d      89.159  mm   can't be told from the device's frame
  j4.d      109.15  mm   can't be told from j3.d
  j6.theta       0  deg  doesn't move the tool in these poses
  j6.alpha       0  deg  doesn't move the tool in these poses

Held at nominal (11)
  j1.beta       0  deg
  j2.d          0  mm
  j2.beta       0  deg
  j3.beta       0  deg
  j4.beta       0  deg
  j5.theta      0  deg
  j5.d      94.65  mm
  j5.a          0  mm
  j5.alpha    -90  deg
  j5.beta       0  deg
  j6.beta       0  deg

Misses, in mm
                                   RMS    mean   worst  on line
  fitting poses, before         1.2524  1.1882  2.0535       25
  fitting poses, after          0.1925  0.1662  0.4170       17
  checking poses, before        1.4764  1.4360  2.0366        6
  checking poses, after         0.1868  0.1712  0.2728        6
  checking poses, nothing held  0.0658  0.0611  0.1087        6

Accuracy on the checking poses improved. Wrote out.txt.
