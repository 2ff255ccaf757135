#!/bin/sh
# Damages the table's memory in the middle of its calls. Proofs can't see that, and it depends on
# how often the machine code reads each word, so this tests a separate program's release.
set -eu

if [ "$(uname -sm)" != "Linux x86_64" ]; then
  echo "tests/radiation/rig.c only runs on x86-64 Linux" >"$SKIP_FILE"
  exit 0
fi

package=$PWD
sources=$package/tests/radiation
work=$(mktemp -d)
trap 'rm -rf "$work"' EXIT

stet new "$work/app" tool empty >/dev/null
cd "$work/app"
stet add "$package" sat/paramtable >/dev/null

# Takes a C program's name, and the size of its table.
build_and_run() {
  sed -e 's|^import paramtable |import sat/paramtable |' -e "s|^const size = .*|const size = $2|" \
    "$sources/table.stet" >src/table.stet
  stet release src/table.stet --lib c -o "$work/$1"
  cc -O2 -Wall -iquote "$work/$1" "$sources/$1.c" "$sources/rig.c" \
    "$work/$1/table_rt.c" "$work/$1/libtable.a" -pthread -o "$work/$1/run"
  "$work/$1/run" || status=1
}

status=0
build_and_run examples 200
build_and_run sweep 21
exit $status
