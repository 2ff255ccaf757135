#!/bin/sh
# Releases and runs programs that add this package as README.md says. Their releases have to prove
# its generic methods again, with less help from its claims, so a release in this folder shows nothing.
set -eu

# A call that's added later has to be released too.
for call in $(sed -n 's/^pub fn [A-Za-z]*\.\([a-z_0-9]*\).*/\1/p' paramtable.stet); do
  grep -q "\.$call(" tests/caller/main.stet || { echo "tests/caller never calls $call"; exit 1; }
done

package=$PWD
work=$(mktemp -d)
trap 'rm -rf "$work"' EXIT

stet new "$work/app" tool empty >/dev/null
cd "$work/app"
stet add "$package" sat/paramtable

# Takes a program's folder, and a line to put at its top.
release_and_run() {
  echo "$2" >src/main.stet
  sed 's|^import paramtable |import sat/paramtable |' "$package/$1/main.stet" >>src/main.stet
  stet release
  out/main
}

release_and_run demo ""
release_and_run tests/caller ""
release_and_run tests/caller "must not panic"

# README.md's example has to print just what the first block of text there says.
first_block() { sed -n "/^\`\`\`$1\$/,/^\`\`\`\$/p" "$package/README.md" | sed '1d; /^```$/,$d'; }

first_block stet >src/main.stet
first_block text >"$work/expected"
stet release
out/main >"$work/printed"
diff "$work/expected" "$work/printed"
