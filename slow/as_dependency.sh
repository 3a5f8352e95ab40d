#!/bin/sh
# A program that imports this package proves its `must` lines again, without proofs/found/ and with
# less known about its spec functions' arguments. So that can fail though `stet prove` passes here.
set -e
package=$(cd "$(dirname "$0")/.." && pwd)
program=$(mktemp -d)
trap 'rm -rf "$program"' EXIT

cd "$program"
stet new . tool empty
stet add "$package" acme/templateshape
sed '/^must /d; s|^import templateshape|import acme/templateshape|' \
  "$package/demo/main.stet" > src/main.stet
stet prove
stet run src/main.stet | grep '^Saved'
