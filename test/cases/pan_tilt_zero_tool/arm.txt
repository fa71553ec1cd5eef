revolute j1 theta=0.0 d=100.0 a=0.0 alpha=90.0 beta=0.0
revolute j2 theta=0.0 d=0.0 a=0.0 alpha=0.0 beta=0.0
tool x=0.0 y=0.0 z=0.0
