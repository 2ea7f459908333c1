#!/bin/sh
# Runs the built program on large guests, on many guests and on a long trace.
set -eux

# Every tick's targets have to fit in the host, and every guest has to stay within its bounds.
check_bounds() {
  awk -F, -v host="$1" -v minimum="$2" -v rows="$3" '
    NR == 1 { next }
    { total[$1] += $5 }
    total[$1] > host || $5 < minimum || $6 > $5 || ($6 < minimum && $8 > 0) { print; bad = 1 }
    END { exit bad || NR != rows + 1 }' timeline
}

# A guest that lends keeps its need and all that it held, and lends nothing just after a recall.
check_loans() {
  awk -F, '
    NR == 1 { next }
    $17 > 0 && ($5 < $16 || $5 <= held[$2] || recalled[$2]) { print; bad = 1 }
    $19 != ($17 > 0 && $6 + $8 >= $5) { print; bad = 1 }
    { held[$2] = $6 + $8; recalled[$2] = $19 }
    END { exit bad }' timeline
}

# No target, need or resident memory is above the limit that the scenario gives, in pages.
check_limits() {
  awk -F, '
    NR == FNR {
      split($0, word, " ")
      if (match($0, / limit=/)) limit[word[2]] = substr($0, RSTART + RLENGTH) + 0
      next
    }
    $2 in limit && ($5 > limit[$2] || $6 > limit[$2] || $16 > limit[$2]) { print; bad = 1 }
    END { exit bad }' scenario timeline
}

check_timeline() {
  "$PROGRAM" scenario --timeline > timeline
  check_bounds "$@"
  check_limits
  "$PROGRAM" scenario --timeline --lend > timeline
  check_bounds "$@"
  check_limits
  check_loans
}

cat > scenario <<END
host 32G
guest a memory=16G minimum=6G
guest b memory=16G minimum=6G speed=256M
guest c memory=16G minimum=6G balloon=0
0 a touch 0..16G
0 b touch 0..16G
0..12 c random 0..18G 2000000
END
check_timeline 8388608 1572864 36

# The same guests, each held to 8G.
sed 's/^guest .*/& limit=2097152/' scenario > limited
mv limited scenario
check_timeline 8388608 1572864 36

# Two of them free most of their memory. The slow one hands it back from the host's swap too, and
# has to start over, since that cuts into its minimum.
printf '2 a free 1G..16G\n2 b free 1G..16G\n' >> scenario
check_timeline 8388608 1572864 36
awk -F, '$1 >= 3 && $2 != "c" && $6 + $8 > 262144 { print; bad = 1 } END { exit bad }' timeline

awk 'BEGIN {
  print "host 1000000"
  for (g = 0; g < 2000; g++) {
    print "guest g" g " memory=2000 minimum=100 speed=" g % 50
    print "0..20 g" g " random 0.." g + 1 " 1000"
  }
}' > scenario
check_timeline 1000000 100 40000

awk 'BEGIN {
  print "host 1000\nguest a memory=5000 minimum=100 balloon=2000"
  for (i = 0; i < 500000; i++) print int(i / 100) " a touch " (i * 7919) % 6007 "G"
}' > scenario
check_timeline 1000 100 5000

# A great many twins, of which the later ones wake when they have lent their memory.
awk 'BEGIN {
  print "host 400000"
  for (g = 0; g < 20000; g++) {
    print "guest g" g " memory=64 minimum=2 headroom=" 1 + g % 3
    print (g < 10000 ? 0 : 2 + g % 4) "..8 g" g " touch 0.." 30 + g % 30
  }
}' > scenario
check_timeline 400000 2 160000
grep -q ',1$' timeline
