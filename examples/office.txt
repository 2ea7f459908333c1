# Four guests, which have been promised 2 GiB of a host that has 1.25 GiB.
host 1280M

guest web    memory=512M minimum=128M
guest db     memory=512M minimum=256M shares=1500
guest batch  memory=512M minimum=64M  speed=8M    # Its balloon is slow.
guest legacy memory=512M minimum=64M  balloon=0   # It has no balloon driver.

# The web server keeps filling its cache with files that it won't read again.
0..60  web random 0..96M 100000
0      web touch  96M..512M
15     web touch  512M..1G
30     web touch  1G..1536M
45     web touch  1536M..2G

# The database is quiet until a report starts.
0..30  db random 0..128M 100000
30..60 db random 0..480M 400000

# The batch job loads its input, works on part of it, frees it and idles.
0      batch touch  0..448M
0..40  batch random 0..160M 150000
40     batch free   32M..448M
40..60 batch random 0..32M 20000

# The old application has a little more data than memory, and scans it once more.
0      legacy touch  0..544M
0..60  legacy random 0..64M 60000
40     legacy touch  256M..544M
