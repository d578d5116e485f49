#!/bin/sh
# Runs the built program, $PROGRAM, on a real file that's emptied and replaced in each usual way.
set -eu

index=out/sunrise-inn/2027-01-08/index.txt

# Prints page $2 of 2 of the report called $1.
page() {
  printf 'SUNRISE INN   PRINTED 02:14\r\n%s   PAGE %s OF 2\r\n' "$1" "$2"
  printf 'BUSINESS DATE 01/08/27\r\n\r\n104  SMITH  59.00\r\n\f'
}

wait_for() {
  for _ in $(seq 300); do
    if grep -qsF -- "$1" "$index"; then return; fi
    sleep 0.1
  done
  echo "expected '$1' in the index, but got:"
  cat "$index" log
  exit 1
}

start() {
  "$PROGRAM" spool/print out 2>> log &
  follower=$!
}

# Prints a report's first page, runs a command, and prints its second page.
across() {
  page "$1" 1 >> spool/print
  wait_for "$1, revision 1"
  eval "$2"
  page "$1" 2 >> spool/print
  wait_for "$1, revision 1: complete"
}

# The follower is still saving its records when the index appears. A draft that comes or goes under
# cp or rm makes it fail, so the command is tried again, for a few seconds at most.
retry() {
  for _ in $(seq 300); do
    if "$@"; then return; fi
    sleep 0.01
  done
  exit 1
}

back_up() { rm -rf bak && cp -a kept bak; }
remove() { rm -rf kept; }

mkdir spool
start

# Under timeout, $follower is timeout itself, and the follower is in its process group.
trap 'kill -s KILL -- "$follower" "-$follower" 2> /dev/null || true' EXIT
sleep 0.5  # The print file doesn't exist yet.

across EMPTIED ': > spool/print'
across REMOVED 'rm spool/print'
across RENAMED 'mv spool/print spool/old'
across KILLED 'kill -9 "$follower"; wait "$follower" || true; start'

# A writer that doesn't append keeps its position, and so leaves a hole.
exec 3> spool/print
page HOLE 1 >&3
wait_for 'HOLE, revision 1'
: > spool/print
page HOLE 2 >&3
exec 3>&-
wait_for 'HOLE, revision 1: complete'

# The follower is stopped while a page is printed and the file is removed.
kill -STOP "$follower"
{ page UNLINKED 1; page UNLINKED 2; } >> spool/print
rm spool/print
kill -CONT "$follower"
wait_for 'UNLINKED, revision 1: complete'

if "$PROGRAM" spool/print out 2> second; then exit 1; fi
grep -q 'another follower' second

page LAST 1 > spool/print
kill -TERM "$follower"
wait "$follower"
grep -q 'LAST, revision 1: INCOMPLETE' "$index"

# Nothing was captured twice, or left over.
if grep duplicate "$index"; then exit 1; fi
test "$(ls out)" = sunrise-inn

# It exits within two seconds if its folder is restored from a copy, moved, or linked elsewhere.
round=0
for upheaval in 'retry back_up; retry remove; mv bak kept' 'mv kept old; mkdir kept' \
    'retry remove; ln -s old kept' 'rm kept; ln -s spool kept'; do
  timeout -s KILL 30 "$PROGRAM" spool/print kept 2> lost &
  follower=$!
  round=$((round + 1))
  page "ROUND $round" 1 >> spool/print
  (index=kept/${index#out/}; wait_for "ROUND $round")
  eval "$upheaval"
  since=$(date +%s%3N) code=0
  wait "$follower" || code=$?
  test "$code" = 1
  test $(($(date +%s%3N) - since)) -lt 2000
  grep -q 'removed, moved or replaced' lost
done

# Its own files are refused, even through a link.
ln -s "$index" link
if "$PROGRAM" link out --once 2> refused; then exit 1; fi
grep -q 'own files' refused

# Any other file in its folder is read, even if a manager has moved a hotel's folder away.
page OLD 1 | sed 's/SUNRISE/HARBOR/' > out/print
page NEW 1 >> out/print
"$PROGRAM" out/print out --once 2>> log
mv out/harbor-inn archive
ln -s ../archive out/harbor-inn
page NEW 2 >> out/print
"$PROGRAM" out/print out --once 2> moved
test ! -s moved
grep -q 'NEW, revision 1: complete' "$index"
