Fitted to 14 poses (14 measurements), and checked on 4 poses (4 measurements).

The device's frame, seen from the arm's base
  x=1199.2415  y=-402.2467    z=300.0130    mm
  roll=1.0005  pitch=-1.9975  yaw=159.8923  deg

Revealed by the poses (11)
             nominal    fitted    change     +/-       includes any error in
  j1.a      325.0000  365.0202  +40.0202  0.0278  mm
  j1.alpha    0.0000   -0.0640   -0.0640  0.0029  deg
  j1.beta     0.0000   -0.0938   -0.0938  0.0078  deg
  j2.theta    0.0000   -0.0030   -0.0030  0.0067  deg
  j2.a      275.0000  274.3355   -0.6645  0.0585  mm   j3.a
  j2.alpha  180.0000  180.0165   +0.0165  0.0069  deg
  j2.beta     0.0000    0.0050   +0.0050  0.0088  deg
  j3.alpha    0.0000   -0.0150   -0.0150  0.0166  deg
  j3.beta     0.0000   -0.1580   -0.1580  0.0357  deg
  tool.x     40.0000   41.8082   +1.8082  0.0083  mm   j4.a, j4.beta
  tool.y      0.0000    0.1540   +0.1540  0.0093  mm   j3.theta, j4.theta, j4.alpha

Not revealed, so kept at nominal (12)
  j1.theta    0  deg  can't be told from the device's frame
  j1.d      300  mm   can't be told from the device's frame
  j2.d        0  mm   can't be told from the device's frame
  j3.theta    0  deg  can't be told from tool.y
  j3.d        0  mm   can't be told from the device's frame
  j3.a        0  mm   can't be told from j2.a
  j4.theta    0  deg  can't be told from tool.y
  j4.d       50  mm   can't be told from the device's frame
  j4.a        0  mm   can't be told from tool.x
  j4.alpha    0  deg  can't be told from tool.y
  j4.beta     0  deg  can't be told from the device's frame, tool.x
  tool.z     20  mm   can't be told from the device's frame

Misses, in mm
                              RMS     mean    worst  on line
  fitting poses, before   23.0476  20.7284  41.7402       15
  fitting poses, after     0.0254   0.0238   0.0429        7
  checking poses, before  35.2691  29.9250  58.5077        3
  checking poses, after   12.0004  12.0004  12.0102        2

Warning: the change in j1.a is too large for a factory error.
Check the units (mm and degrees), the joints' directions and the arm file.

Warning: the checking poses still miss by too much.
Check the units, the joints' directions, and that the device didn't move.

A change is too large to trust, so out.txt was not written.
