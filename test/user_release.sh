#!/bin/sh
# Adds the package to a new program as README.md says, and releases and runs that program. A user's
# release proves things that the package's own doesn't, so only this shows that they can ship.
set -eu

package=$PWD
work=$(mktemp -d)
trap 'rm -rf "$work"' EXIT

stet new "$work/app" tool empty
cd "$work/app"
stet add "$package" local/partlist

sed -n '/^```stet$/,/^```$/p' "$package/README.md" | grep -v '^```' > src/main.stet
stet release
test "$(out/main)" = "$(printf 'ant\ncat\n(end)')"
