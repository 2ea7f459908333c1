# With --lend, the guest that wakes pages for a tick, which costs more than its loan saved.
host 1G

guest busy   memory=1G
guest waking memory=768M

0..4 busy   random 0..1G   200000
0..4 waking random 0..16M  20000
3    waking random 0..400M 1000000
