#!/bin/sh
# Builds the library for Go, and runs the Go tests against it. It runs in the package's folder.
set -eu

export GOCACHE="${GOCACHE:-$PWD/tmp/go-cache}" GOTOOLCHAIN=local CGO_ENABLED=1

stet build percentiles.stet --lib c -o hosts/go/percentiles/lib
cd hosts/go
go vet ./...
go test -race -count=1 ./...
