#!/bin/sh
# Builds the library for Go, and runs the Go tests and README.md's example against it. It runs in
# the package's folder.
set -eu

export GOCACHE="${GOCACHE:-$PWD/tmp/go-cache}" GOTOOLCHAIN=local CGO_ENABLED=1

# Prints README.md's block of code in the given language.
readme_block() {
  awk -v start='```'"$1" '$0 == "```" { is_inside = 0 } is_inside; $0 == start { is_inside = 1 }' README.md
}

example="$PWD/tmp/readme"
mkdir -p "$example"
readme_block go > "$example/example.go"
readme_block text > "$example/expected.txt"

stet build percentiles.stet --lib c -o hosts/go/percentiles/lib
cd hosts/go
go vet ./...
go test -race -count=1 ./...
go run "$example/example.go" > "$example/printed.txt"
diff "$example/expected.txt" "$example/printed.txt"
