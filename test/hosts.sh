#!/bin/sh
# Builds the library, and tests it from Go. It runs in the project's folder.
set -e

stet build --lib c sourcing.stet -o go/lib
cd go
go vet ./...
GOEXPERIMENT=cgocheck2 go test -count=1 ./...
