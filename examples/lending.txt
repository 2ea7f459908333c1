# All that these guests use fits in the host, but the busy one only gets its part with --lend.
host 1G

guest busy  memory=1G
guest idle1 memory=1G
guest idle2 memory=1G

0..60 busy  random 0..900M 1000000
0..60 idle1 random 0..16M  20000
0..60 idle2 random 0..16M  20000
