#!/bin/sh
# Builds the library, and tests it from Go. It runs in the project's folder.
# The files of slow tests begin with `//go:build !quick`, which leaves them to large.sh.
set -e

stet build --lib c sourcing.stet -o go/lib
cd go
go vet ./...
GOEXPERIMENT=cgocheck2 go test -count=1 -tags quick ./...

# A service that adds the package as README.md says can still be built once it's vendored.
package=$PWD
service=$(mktemp -d)
trap 'rm -rf "$service"' EXIT
cp cmd/planorder/* "$service"
cd "$service"
go mod init service
go mod edit -require sourcing@v0.0.0 -replace "sourcing=$package"
go mod vendor
go run . < "$package/cmd/planorder/order.json" | grep -Fx 'shipping costs 2500 (best)'
