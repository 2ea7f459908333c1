#!/bin/sh
# Runs the built program on large guests, on many guests and on a long trace.
set -eux

# Runs awk rules on each row of the timeline, and fails if they call `reject`. They find a column
# in `row`, by its heading. Any further arguments are awk's options.
check_rows() {
  rules=$1
  shift
  awk -F, "$@" '
    function reject() { print; bad = 1 }
    function held() { return row["resident"] + row["host_swap"] }
    NR == 1 { split($0, heading); next }
    { for (at = 1; at <= NF; at++) row[heading[at]] = $at; guest = row["guest"] }
    '"$rules"'
    END { exit bad }' timeline
}

# Every tick's targets have to fit in the host, and every guest has to stay within its bounds.
check_bounds() {
  check_rows '
    { total[row["tick"]] += row["target"] }
    total[row["tick"]] > host { reject() }
    row["target"] < minimum || row["resident"] > row["target"] { reject() }
    row["resident"] < minimum && row["host_swap"] > 0 { reject() }
    END { if (NR != rows + 1) reject() }' -v host="$1" -v minimum="$2" -v rows="$3"
}

# A guest that lends keeps its need and all that it held, and lends nothing just after a recall.
check_loans() {
  check_rows '
    row["lent"] > 0 && row["target"] < row["need"] { reject() }
    row["lent"] > 0 && (row["target"] <= last_held[guest] || was_recalled[guest]) { reject() }
    row["recalls"] != (row["lent"] > 0 && held() >= row["target"]) { reject() }
    { last_held[guest] = held(); was_recalled[guest] = row["recalls"] }'
}

# No target, need or resident memory is above the limit that the scenario gives, in pages.
check_limits() {
  check_rows '
    BEGIN {
      while ((getline line < "scenario") > 0) {
        split(line, word, " ")
        if (match(line, / limit=/)) limit[word[2]] = substr(line, RSTART + RLENGTH) + 0
      }
    }
    !(guest in limit) { next }
    row["target"] > limit[guest] || row["resident"] > limit[guest] { reject() }
    "need" in row && row["need"] > limit[guest] { reject() }'
}

check_timeline() {
  "$PROGRAM" scenario --timeline > timeline
  check_bounds "$@"
  check_limits
  "$PROGRAM" scenario --timeline --lend > timeline
  check_bounds "$@"
  check_limits
  check_loans
}

cat > scenario <<END
host 32G
guest a memory=16G minimum=6G
guest b memory=16G minimum=6G speed=256M
guest c memory=16G minimum=6G balloon=0
0 a touch 0..16G
0 b touch 0..16G
0..12 c random 0..18G 2000000
END
check_timeline 8388608 1572864 36

# The same guests, each held to 8G.
sed 's/^guest .*/& limit=2097152/' scenario > limited
mv limited scenario
check_timeline 8388608 1572864 36

# Two of them free most of their memory. The slow one hands it back from the host's swap too, and
# has to start over, since that cuts into its minimum.
printf '2 a free 1G..16G\n2 b free 1G..16G\n' >> scenario
check_timeline 8388608 1572864 36
check_rows 'row["tick"] >= 3 && guest != "c" && held() > 262144 { reject() }'

awk 'BEGIN {
  print "host 1000000"
  for (g = 0; g < 2000; g++) {
    print "guest g" g " memory=2000 minimum=100 speed=" g % 50
    print "0..20 g" g " random 0.." g + 1 " 1000"
  }
}' > scenario
check_timeline 1000000 100 40000

awk 'BEGIN {
  print "host 1000\nguest a memory=5000 minimum=100 balloon=2000"
  for (i = 0; i < 500000; i++) print int(i / 100) " a touch " (i * 7919) % 6007 "G"
}' > scenario
check_timeline 1000 100 5000

# A great many twins, of which the later ones wake when they have lent their memory.
awk 'BEGIN {
  print "host 400000"
  for (g = 0; g < 20000; g++) {
    print "guest g" g " memory=64 minimum=2 headroom=" 1 + g % 3
    print (g < 10000 ? 0 : 2 + g % 4) "..8 g" g " touch 0.." 30 + g % 30
  }
}' > scenario
check_timeline 400000 2 160000
grep -q ',1$' timeline
