#!/bin/sh
# Runs the Go tests that hosts.sh leaves out, which are of large orders' memory and cost.
# It may run beside hosts.sh, so it has its own build.
set -e

package=$(mktemp -d)
trap 'rm -rf "$package"' EXIT
cp go/go.mod go/*.go go/*.c go/*.h "$package"
stet build --lib c sourcing.stet -o "$package/lib"
cd "$package"
quick=$(go test -tags quick -list . | grep -E '^(Test|Example)' | paste -sd '|' -)
go test -count=1 -skip "^($quick)\$" .
