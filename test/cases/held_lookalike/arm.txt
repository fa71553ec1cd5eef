revolute j1 theta=0.0 d=290.0 a=0.0 alpha=-90.0 beta=0.0
revolute j2 theta=-90.0 d=0.0 a=270.0 alpha=0.0 beta=0.0
revolute j3 theta=0.0 d=0.0 a=70.0 alpha=-90.0 beta=0.0
revolute j4 theta=0.0 d=302.0 a=0.0 alpha=90.0 beta=0.0
revolute j5 theta=0.0 d=0.0 a=0.0 alpha=-90.0 beta=0.0
revolute j6 theta=180.0 d=72.0 a=0.0 alpha=0.0 beta=0.0
tool x=5.0 y=0.0 z=200.0
