#!/bin/sh
# Builds the library for Go, and runs the Go tests. It runs in the package's folder.
set -eu

stet build fleet.stet --lib c -o hosts/go/lib
cd hosts/go
go vet ./...
go test -race -count=1 ./...

# The README's example runs as it's shown, and prints what it says.
project=$(cd ../.. && pwd)
block() { sed -n "/^\`\`\`$1\$/,/^\`\`\`\$/p" "$project/README.md" | sed '1d;$d'; }
example=$(mktemp -d)
trap 'rm -r "$example"' EXIT
cd "$example"
block go > main.go
block text > expected
go mod init example
go mod edit -require fleet@v0.0.0 -replace "fleet=$project/hosts/go"
go run . > printed
diff expected printed
