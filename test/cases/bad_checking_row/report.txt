Fitted to 12 poses (12 measurements), and checked on 4 poses (4 measurements).

The device's frame, seen from the arm's base
  x=1199.8901  y=-400.3502    z=299.2814    mm
  roll=0.9994  pitch=-1.9990  yaw=159.9832  deg

Revealed by the poses (18)
              nominal     fitted   change     +/-       includes any error in
  j1.a         0.0000     0.0334  +0.0334  0.0154  mm
  j1.alpha    90.0000    89.9408  -0.0592  0.0013  deg
  j2.theta     0.0000     0.0049  +0.0049  0.0027  deg
  j2.d         0.0000    -0.8012  -0.8012  0.0486  mm   j3.d, j4.d
  j2.a      -425.0000  -425.7172  -0.7172  0.0223  mm
  j2.alpha     0.0000     0.0161  +0.0161  0.0044  deg
  j2.beta      0.0000     0.0075  +0.0075  0.0054  deg
  j3.theta     0.0000     0.0449  +0.0449  0.0126  deg
  j3.a      -392.2500  -392.2687  -0.0187  0.0391  mm
  j3.alpha     0.0000    -0.0178  -0.0178  0.0300  deg
  j3.beta      0.0000    -0.1134  -0.1134  0.0119  deg
  j4.theta     0.0000     0.0305  +0.0305  0.0166  deg  j4.beta
  j4.a         0.0000     1.2000  +1.2000  0.0218  mm
  j4.alpha    90.0000    90.0324  +0.0324  0.0366  deg
  j5.theta     0.0000    -0.2450  -0.2450  0.0129  deg  j5.a, j5.beta
  j5.d        94.6500    94.7103  +0.0603  0.0254  mm   j5.alpha
  j6.d        82.3000    82.6470  +0.3470  0.0106  mm
  j6.a         0.0000     0.0436  +0.0436  0.0128  mm

Not revealed, so kept at nominal (12)
  j1.theta       0  deg  can't be told from the device's frame
  j1.d      89.159  mm   can't be told from the device's frame
  j1.beta        0  deg  can't be told from the device's frame
  j3.d           0  mm   can't be told from j2.d
  j4.d      109.15  mm   can't be told from j2.d
  j4.beta        0  deg  can't be told from j4.theta
  j5.a           0  mm   can't be told from j5.theta
  j5.alpha     -90  deg  can't be told from j5.d
  j5.beta        0  deg  can't be told from j5.theta
  j6.theta       0  deg  doesn't move the tool in these poses
  j6.alpha       0  deg  doesn't move the tool in these poses
  j6.beta        0  deg  doesn't move the tool in these poses

Misses, in mm
                              RMS     mean    worst  on line
  fitting poses, before    1.1615   1.0961   1.7825       17
  fitting poses, after     0.0222   0.0202   0.0392       14
  checking poses, before  25.0429  13.2805  50.0539        3
  checking poses, after   24.9895  12.5366  49.9788        3

Warning: line 3 misses far more than most. Measure it again.

Accuracy on the checking poses improved. Wrote out.txt.
