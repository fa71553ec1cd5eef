Fitted to 21 poses (21 measurements), and checked on 7 poses (7 measurements).

The device's frame, seen from the arm's base
  x=1202.5898  y=-401.3991    z=301.2741    mm
  roll=0.9996  pitch=-2.0357  yaw=159.9665  deg

Revealed by the poses (3)
            nominal   fitted   change     +/-       includes any error in
  j2.theta   0.0000  -0.0722  -0.0722  0.2085  deg  j1.a, j1.alpha, j1.beta and 6 more
  tool.x    40.0000  38.0322  -1.9678  0.4198  mm   j1.a, j1.alpha, j1.beta and 7 more
  tool.y     0.0000  -0.8343  -0.8343  0.6002  mm   j1.a, j1.alpha, j1.beta and 9 more

Not revealed, so kept at nominal (4)
  j1.theta   0  deg  can't be told from the device's frame
  j3.d       0  mm   can't be told from the device's frame
  j4.theta   0  deg  can't be told from tool.y
  tool.z    20  mm   can't be told from the device's frame

Held at nominal (16)
  j1.d      300  mm
  j1.a      325  mm
  j1.alpha    0  deg
  j1.beta     0  deg
  j2.d        0  mm
  j2.a      275  mm
  j2.alpha  180  deg
  j2.beta     0  deg
  j3.theta    0  deg
  j3.a        0  mm
  j3.alpha    0  deg
  j3.beta     0  deg
  j4.d       50  mm
  j4.a        0  mm
  j4.alpha    0  deg
  j4.beta     0  deg

Misses, in mm
                                   RMS    mean   worst  on line
  fitting poses, before         2.8233  2.6863  4.7749        2
  fitting poses, after          2.8202  2.6777  4.6594        2
  checking poses, before        3.2096  3.0377  4.5304        9
  checking poses, after         3.2087  3.0343  4.5375        9
  checking poses, nothing held  2.9890  2.8978  3.7837       14

Warning: the checking poses still miss by too much.
Check the units, the joints' directions, and that the device didn't move.

The remaining miss is too large to trust, so out.txt was not written.
