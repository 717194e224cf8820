#!/bin/sh
# Proves and releases a program that makes every call of the package.
set -e
. test/importing.sh

start program tool
echo "$every_call
fn main() { Console.print(describe(5)) }" >src/main.stet
release "(0, 0) (5, 0.5) true [(4, 1, 2), (3, 1, 0)]"
