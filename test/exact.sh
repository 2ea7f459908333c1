#!/bin/sh
# The built program uses vector code and several cores, which the other tests don't. Its output has
# to match these checksums, which came from the program that had only the plain machine.
set -eux

check() {
  expected=$1
  shift
  "$PROGRAM" --timeline "$@" > out
  test "$(cksum < out)" = "$expected"
}

# Each of the host's levels of detail, and a guest that's pushed to its minimum and starts over.
cat > guests <<END
host 3G
guest full  memory=2G minimum=256M
guest none  memory=2G minimum=256M balloon=0
guest over  memory=1G minimum=256M balloon=0
guest slow  memory=2G minimum=128M speed=32M
guest floor memory=1G minimum=512M speed=16M shares=1
guest small memory=512M balloon=128M
END
for guest in full none over slow floor small; do
  echo "0 $guest touch 0..1800M"
  echo "0..30 $guest random 0..200M 50000"
  echo "10..16 $guest random 0..1900M 200000"
done >> guests
printf '18 over free 0..900M\n18 slow free 100M..1G\n' >> guests
check '1122225020 13191' guests
check '3267808481 12749' guests --no-balloons --seed 2

# A trace of many pieces, in which one guest's pages lie together and the other's are scattered.
awk 'BEGIN {
  print "host 200M\nguest near memory=256M\nguest far memory=256M speed=1M"
  for (i = 0; i < 600000; i++) {
    x = (x * 1103 + 12345) % 1000003
    page = x % (x % 10 < 7 ? 9000 : 80000)
    if (x % 3) print int(i / 20000) " near touch 341" 1000000 + page
    else print int(i / 20000) " far touch " page "000000007"
  }
}' > trace
check '2461913240 3427' trace
check '2461913240 3427' < trace
cat trace | check '2461913240 3427'

# Guest a starts over after many ticks, whose targets were all different.
cat > late <<END
host 1G
guest a memory=1G minimum=384M speed=16M
guest b memory=1G
0 a touch 0..1G
0..40 b random 0..1G 500000
END
check '2511118878 5466' late

# Putting the same digits before every tick changes only the timeline's first column. A run that
# spent any time or memory on each of the ticks before its first would never get there.
check_shifted() {
  high=17000000000000000
  awk -v high=$high '/^[0-9]/ {
    ends = split($1, tick, /\.\./)
    $1 = sprintf("%s%02d", high, tick[1]) (ends == 2 ? sprintf("..%s%02d", high, tick[2]) : "")
  } 1' "$2" > shifted
  "$PROGRAM" --timeline shifted > out
  test "$(sed -n "1p; s/^${high}0\{0,1\}//p" out | cksum)" = "$1"
}

check_shifted '2461913240 3427' trace
check_shifted '2511118878 5466' late
