#!/bin/sh
# Proves and releases a library that makes every call of the package.
set -e
. test/importing.sh

start library package
echo "pub module

$every_call
export fn report(x: i32) -> Text { describe(x) }" >library.stet
quietly prove
quietly release
for host in c python wasm; do
  quietly release library.stet --lib $host -o dist/$host
done
