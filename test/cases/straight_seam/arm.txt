prismatic j1 theta=0.0 d=0.0 a=0.0 alpha=-90.0 beta=0.0
prismatic j2 theta=-90.0 d=0.0 a=0.0 alpha=-90.0 beta=0.0
prismatic j3 theta=0.0 d=0.0 a=0.0 alpha=0.0 beta=0.0
revolute j4 theta=0.0 d=100.0 a=0.0 alpha=90.0 beta=0.0
revolute j5 theta=0.0 d=0.0 a=0.0 alpha=-90.0 beta=0.0
tool x=25.0 y=5.0 z=140.0
