Fitted to 14 poses (17 measurements), and checked on 4 poses (6 measurements).

The device's frame, seen from the arm's base
  x=1199.2370  y=-402.2584    z=300.0178    mm
  roll=1.0006  pitch=-1.9973  yaw=159.8917  deg

Revealed by the poses (11)
             nominal    fitted   change     +/-       includes any error in
  j1.a      325.0000  325.0194  +0.0194  0.0277  mm
  j1.alpha    0.0000   -0.0640  -0.0640  0.0029  deg
  j1.beta     0.0000   -0.0941  -0.0941  0.0078  deg
  j2.theta    0.0000   -0.0036  -0.0036  0.0066  deg
  j2.a      275.0000  274.3370  -0.6630  0.0584  mm   j3.a
  j2.alpha  180.0000  180.0165  +0.0165  0.0069  deg
  j2.beta     0.0000    0.0048  +0.0048  0.0088  deg
  j3.alpha    0.0000   -0.0153  -0.0153  0.0166  deg
  j3.beta     0.0000   -0.1588  -0.1588  0.0356  deg
  tool.x     40.0000   41.8082  +1.8082  0.0083  mm   j4.a, j4.beta
  tool.y      0.0000    0.1540  +0.1540  0.0093  mm   j3.theta, j4.theta, j4.alpha

Not revealed, so kept at nominal (12)
  j1.theta    0  deg  can't be told from the device's frame
  j1.d      300  mm   can't be told from the device's frame
  j2.d        0  mm   can't be told from the device's frame
  j3.theta    0  deg  can't be told from tool.y
  j3.d        0  mm   can't be told from the device's frame
  j3.a        0  mm   can't be told from j2.a
  j4.theta    0  deg  can't be told from tool.y
  j4.d       50  mm   can't be told from the device's frame
  j4.a        0  mm   can't be told from tool.x
  j4.alpha    0  deg  can't be told from tool.y
  j4.beta     0  deg  can't be told from the device's frame, tool.x
  tool.z     20  mm   can't be told from the device's frame

Misses, in mm
                             RMS    mean   worst  on line
  fitting poses, before   0.5098  0.5001  0.6322        4
  fitting poses, after    0.0254  0.0237  0.0426        7
  checking poses, before  0.5375  0.4883  0.8718        2
  checking poses, after   0.0462  0.0370  0.0821        4

Accuracy on the checking poses improved. Wrote out.txt.
