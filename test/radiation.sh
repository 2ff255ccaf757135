#!/bin/sh
# Damages the table's memory in the middle of its calls. Proofs can't see that, and it depends on
# how often the machine code reads each word, so this tests a separate program's release.
# Any arguments are options for that release.
set -eu

if [ "$(uname -sm)" != "Linux x86_64" ]; then
  echo "tests/radiation/rig.c only runs on x86-64 Linux" >"$SKIP_FILE"
  exit 0
fi

options=$*
package=$PWD
sources=$package/tests/radiation
work=$(mktemp -d)
trap 'rm -rf "$work"' EXIT

stet new "$work/app" tool empty >/dev/null
cd "$work/app"
stet add "$package" sat/paramtable >/dev/null

# Takes a C program's name, and the size of its table.
build_and_run() {
  out=$work/$1
  sed -e 's|^import paramtable |import sat/paramtable |' -e "s|^const size = .*|const size = $2|" \
    "$sources/table.stet" >src/table.stet
  stet release src/table.stet $options --lib c -o "$out"
  cc -O2 -Wall -iquote "$out" "$sources/$1.c" "$sources/rig.c" "$out/table_rt.c" "$out/libtable.a" \
    -pthread -o "$out/run"
  "$out/run"
}

build_and_run examples 200
build_and_run sweep 21
