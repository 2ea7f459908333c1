#!/bin/sh
# Tests the output and exit codes of the built program, $PROGRAM. It runs in an empty folder.
set -eux

examples="$(dirname "$0")/../examples"
office="$examples/office.txt"
example=$office

# Prints the number that follows a label in the summary of $example.
figure() {
  label=$1
  shift
  "$PROGRAM" "$example" "$@" > out
  sed -n "s/^$label: \([0-9,]*\).*/\1/p" out | tr -d ,
}

# The tax and the balloons each save swapping, and the balloons also save swapping twice.
traffic='Pages read from or written to swap'
twice='Pages needlessly swapped twice'
test "$(figure "$traffic")" -lt "$(figure "$traffic" --tax 0)"
test "$(figure "$traffic")" -lt "$(figure "$traffic" --no-balloons)"
test "$(figure "$twice")" -lt "$(figure "$twice" --no-balloons)"

# Lending saves or costs what README.md says.
example="$examples/lending.txt"
test "$(figure "$traffic") $(figure "$traffic" --lend)" = '36456819 1104004'
example="$examples/waking.txt"
test "$(figure "$traffic") $(figure "$traffic" --lend)" = '415828 1768134'
sed 's/memory=768M/& headroom=400M/' "$example" > roomy
example=roomy
test "$(figure "$traffic" --lend)" = 359898

# A batch job lends the memory that it filled once and freed.
cat > job <<END
host 1G
guest busy memory=1G
guest job memory=768M
0..60 busy random 0..900M 1000000
0..60 job random 0..16M 20000
0 job touch 16M..700M
0 job free 16M..700M
END
example=job
test "$(figure "$traffic") $(figure "$traffic" --lend)" = '16038354 1609190'
grep -q '^job .* 141\.1 ' out

# Guests run on several cores, which mustn't change the result.
"$PROGRAM" "$office" > first
"$PROGRAM" < "$office" > second
cmp first second

code=0
printf 'host 1G\n\377' | "$PROGRAM" 2> err || code=$?
test "$code" = 1
grep -q "isn't UTF-8" err
