#!/bin/sh
# Adds the package to a new program, as README.md says to. `stet add` proves `must not panic` again,
# with less help from the claims than `stet prove` gets here, so it can fail where that passes.
set -eu

package=$PWD
work=$(mktemp -d)
trap 'rm -rf "$work"' EXIT
cd "$work"

stet new program tool empty
cd program
stet add "$package" local/regions
