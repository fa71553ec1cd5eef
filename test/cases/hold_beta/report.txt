Fitted to 18 poses (18 measurements), and checked on 6 poses (6 measurements).

The device's frame, seen from the arm's base
  x=1198.9409  y=-403.1459    z=300.6801    mm
  roll=1.0005  pitch=-2.0019  yaw=159.8499  deg

Revealed by the poses (20)
             nominal    fitted   change     +/-       includes any error in
  j1.a        0.0000   -0.3603  -0.3603  0.0144  mm   j2.beta
  j1.alpha  -90.0000  -89.9536  +0.0464  0.0021  deg  j2.beta
  j2.theta  -90.0000  -89.9996  +0.0004  0.0032  deg  j2.beta
  j2.d        0.0000   -0.1587  -0.1587  0.0433  mm   j2.beta, j3.d
  j2.a      270.0000  269.5957  -0.4043  0.0161  mm   j2.beta
  j2.alpha    0.0000   -0.0923  -0.0923  0.0034  deg  j2.beta
  j3.theta    0.0000    0.1200  +0.1200  0.0111  deg  j3.beta
  j3.a       70.0000   69.8398  -0.1602  0.0738  mm
  j3.alpha  -90.0000  -89.8692  +0.1308  0.0069  deg  j2.beta
  j4.theta    0.0000   -0.1998  -0.1998  0.0047  deg  j2.beta, j4.beta
  j4.d      302.0000  303.1324  +1.1324  0.0182  mm   j2.beta, j3.beta
  j4.a        0.0000   -0.7661  -0.7661  0.0167  mm   j2.beta
  j4.alpha   90.0000   90.0494  +0.0494  0.0102  deg  j2.beta
  j5.theta    0.0000   -0.0533  -0.0533  0.0284  deg  j2.beta, j5.beta
  j5.d        0.0000    0.7184  +0.7184  0.0389  mm   j2.beta
  j5.a        0.0000    0.4899  +0.4899  0.0782  mm   j2.beta
  j5.alpha  -90.0000  -90.0542  -0.0542  0.0150  deg  j2.beta
  tool.x     60.0000   59.0990  -0.9010  0.0123  mm   j2.beta, j6.theta, j6.a, j6.beta
  tool.y     25.0000   24.8805  -0.1195  0.0115  mm   j2.beta, j6.theta, j6.alpha
  tool.z     90.0000   89.4823  -0.5177  0.0246  mm   j2.beta, j6.d, j6.alpha, j6.beta

Not revealed, so kept at nominal (7)
  j1.theta    0  deg  can't be told from the device's frame
  j1.d      290  mm   can't be told from the device's frame
  j3.d        0  mm   can't be told from j2.d
  j6.theta  180  deg  can't be told from tool.x, tool.y
  j6.d       72  mm   can't be told from tool.z
  j6.a        0  mm   can't be told from tool.x
  j6.alpha    0  deg  can't be told from tool.y, tool.z

Held at nominal (6)
  j1.beta  0  deg
  j2.beta  0  deg
  j3.beta  0  deg
  j4.beta  0  deg
  j5.beta  0  deg
  j6.beta  0  deg

Misses, in mm
                                   RMS    mean   worst  on line
  fitting poses, before         1.3807  1.2353  2.3802        3
  fitting poses, after          0.0397  0.0362  0.0705       14
  checking poses, before        1.4698  1.3852  2.1764       12
  checking poses, after         0.1367  0.1182  0.2175       20
  checking poses, nothing held  0.0599  0.0561  0.0877       20

Accuracy on the checking poses improved. Wrote out.txt.
