#!/bin/bash
# Follows README.md as a new user would. It adds the package to an empty project, and checks that
# each example prints what its comments say. Adding proves the package again, which takes about a
# minute.
set -euo pipefail

package=$(cd "$(dirname "$0")/.." && pwd)
folder=$(mktemp -d)
trap 'rm -rf "$folder"' EXIT

stet new "$folder/museum" tool empty
cd "$folder/museum"
stet add "$package" local/uncertain

awk '/^```stet/ { file = "example" ++count ".stet"; next } /^```/ { file = "" } file { print > file }' \
  "$package/README.md"
for example in example*.stet; do stet run "$example"; done > printed.txt

diff - printed.txt <<'END'
cup
pot: region, material
cup, pot
coin, urn
-600 to -501
-499 to -450
pot
lamp
coin, lamp
END
echo "README.md's examples run as shown."
