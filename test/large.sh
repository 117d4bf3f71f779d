#!/bin/sh
# Runs the Go tests of large orders' memory and cost. It may run beside hosts.sh, so it has its own build.
set -e

package=$(mktemp -d)
trap 'rm -rf "$package"' EXIT
cp go/go.mod go/*.go go/*.c go/*.h "$package"
stet build --lib c sourcing.stet -o "$package/lib"
cd "$package"
go test -count=1 -run 'Resident|AsWell' .
