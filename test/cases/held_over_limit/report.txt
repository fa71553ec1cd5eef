Fitted to 12 poses (12 measurements), and checked on 4 poses (4 measurements).

The device's frame, seen from the arm's base
  x=1196.8014  y=-407.1345    z=299.6950    mm
  roll=1.0002  pitch=-2.0018  yaw=159.6632  deg

Revealed by the poses (2)
         nominal    fitted   change     +/-      includes any error in
  j1.a  900.0000  900.4785  +0.4785  1.0714  mm  j2.theta
  j2.a   60.0000   59.0574  -0.9426  1.0320  mm

Not revealed, so kept at nominal (0)

Held at nominal (8)
  j1.theta  0  deg
  j1.d      0  mm
  j1.alpha  0  deg
  j1.beta   0  deg
  j2.theta  0  deg
  j2.d      0  mm
  j2.alpha  0  deg
  j2.beta   0  deg

Misses, in mm
                                   RMS    mean   worst  on line
  fitting poses, before         3.9963  3.4953  7.3762        5
  fitting poses, after          3.9368  3.4335  7.2167        5
  checking poses, before        4.3471  4.1385  5.8546       14
  checking poses, after         4.3291  4.1361  5.8588       14
  checking poses, nothing held  0.0416  0.0412  0.0475       14

Warning: the change in j2.theta is too large for a factory error.
Check the units (mm and degrees), the joints' directions and the arm file.

A change is too large to trust, so out.txt was not written.
