Fitted to 15 poses (15 measurements), and checked on 5 poses (5 measurements).

The device's frame, seen from the arm's base
  x=1199.9810  y=-400.0734    z=299.3075    mm
  roll=0.9995  pitch=-1.9978  yaw=159.9963  deg

Revealed by the poses (11)
             nominal    fitted   change     +/-       includes any error in
  j1.a      325.0000  324.7696  -0.2304  0.0150  mm
  j1.alpha    0.0000    0.0258  +0.0258  0.0019  deg
  j1.beta     0.0000    0.0746  +0.0746  0.0041  deg
  j2.theta    0.0000    0.0299  +0.0299  0.0051  deg
  j2.a      275.0000  274.6114  -0.3886  0.0440  mm   j3.a
  j2.alpha  180.0000  180.0116  +0.0116  0.0078  deg
  j2.beta     0.0000   -0.0679  -0.0679  0.0083  deg
  j3.alpha    0.0000    0.0224  +0.0224  0.0162  deg
  j3.beta     0.0000    0.1085  +0.1085  0.0337  deg
  tool.x     40.0000   38.9319  -1.0681  0.0095  mm   j4.a, j4.beta
  tool.y      0.0000    0.7072  +0.7072  0.0107  mm   j3.theta, j4.theta, j4.alpha

Not revealed, so kept at nominal (12)
  j1.theta    0  deg  can't be told from the device's frame
  j1.d      300  mm   can't be told from the device's frame
  j2.d        0  mm   can't be told from the device's frame
  j3.theta    0  deg  can't be told from tool.y
  j3.d        0  mm   can't be told from the device's frame
  j3.a        0  mm   can't be told from j2.a
  j4.theta    0  deg  can't be told from tool.y
  j4.d       50  mm   can't be told from the device's frame
  j4.a        0  mm   can't be told from tool.x
  j4.alpha    0  deg  can't be told from the device's frame, tool.y
  j4.beta     0  deg  can't be told from the device's frame, tool.x
  tool.z     20  mm   can't be told from the device's frame

Misses, in mm
                             RMS    mean   worst  on line
  fitting poses, before   0.5740  0.5119  0.9311        4
  fitting poses, after    0.0319  0.0297  0.0582        5
  checking poses, before  0.6917  0.6140  1.1794       19
  checking poses, after   0.0460  0.0419  0.0695        9
