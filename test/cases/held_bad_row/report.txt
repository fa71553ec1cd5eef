Fitted to 24 poses (24 measurements), and checked on 8 poses (8 measurements).

The device's frame, seen from the arm's base
  x=1199.4976  y=-401.6370    z=299.6956    mm
  roll=0.9817  pitch=-2.0056  yaw=159.9255  deg

Revealed by the poses (5)
             nominal    fitted   change     +/-       includes any error in
  j1.a      325.0000  325.2570  +0.2570  0.0720  mm   j1.beta, j2.beta
  j2.theta    0.0000    0.0264  +0.0264  0.0253  deg  j1.alpha, j1.beta, j2.alpha and 2 more
  j3.a        0.0000   -0.8213  -0.8213  0.0757  mm   j1.alpha, j1.beta, j2.a and 3 more
  tool.x     40.0000   41.7950  +1.7950  0.0588  mm   j1.alpha, j1.beta, j2.alpha and 3 more
  tool.y      0.0000    0.1323  +0.1323  0.0658  mm   j1.alpha, j1.beta, j2.alpha and 5 more

Not revealed, so kept at nominal (5)
  j1.theta   0  deg  can't be told from the device's frame
  j3.d       0  mm   can't be told from the device's frame
  j4.theta   0  deg  can't be told from tool.y
  j4.a       0  mm   can't be told from tool.x
  tool.z    20  mm   can't be told from the device's frame

Held at nominal (13)
  j1.d      300  mm
  j1.alpha    0  deg
  j1.beta     0  deg
  j2.d        0  mm
  j2.a      275  mm
  j2.alpha  180  deg
  j2.beta     0  deg
  j3.theta    0  deg
  j3.alpha    0  deg
  j3.beta     0  deg
  j4.d       50  mm
  j4.alpha    0  deg
  j4.beta     0  deg

Misses, in mm
                                   RMS    mean   worst  on line
  fitting poses, before         0.5551  0.5304  0.8853       19
  fitting poses, after          0.3076  0.2616  0.8226        2
  checking poses, before        0.5933  0.5514  0.9341       25
  checking poses, after         0.2983  0.2754  0.4345       30
  checking poses, nothing held  0.0959  0.0866  0.1512        4

Warning: line 2 misses far more than most. Measure it again.

Accuracy on the checking poses improved. Wrote out.txt.
