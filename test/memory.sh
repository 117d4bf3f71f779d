#!/bin/sh
# Runs the Go tests of what large calls leave resident. It runs beside hosts.sh, so it has its own build.
set -e

package=$(mktemp -d)
trap 'rm -rf "$package"' EXIT
cp go/go.mod go/*.go go/*.c go/*.h "$package"
stet build --lib c sourcing.stet -o "$package/lib"
cd "$package"
go test -count=1 -run Resident .
