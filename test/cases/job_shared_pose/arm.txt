revolute j1 theta=0.0 d=300.0 a=325.0 alpha=0.0 beta=0.0
revolute j2 theta=0.0 d=0.0 a=275.0 alpha=180.0 beta=0.0
prismatic j3 theta=0.0 d=0.0 a=0.0 alpha=0.0 beta=0.0
revolute j4 theta=0.0 d=50.0 a=0.0 alpha=0.0 beta=0.0
tool x=40.0 y=0.0 z=20.0
