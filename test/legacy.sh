#!/bin/sh
# Runs the old writer's and reader's own tests, which are in Go.
set -e

export GOCACHE="$PWD/go-cache"
cd "$(dirname "$0")/.."
go test ./legacy
