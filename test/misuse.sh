#!/bin/sh
# Checks that a program can copy neither a gate nor a pass. A copy of either could finish a step
# that someone else is still inside.

set -eu
mkdir -p tmp
trap 'rm -f tmp/misuse.stet' EXIT

# Prints what the compiler says of a program that copies this value.
check_copying() {
  cat > tmp/misuse.stet <<END
import pathexpr { Gate }

fn main() {
  paths = pathexpr.compile("path 1:(a) end")
  with Gate = pathexpr.new_gate(paths) {
    value = $1
    copies = [copy value, value]
    Console.print("{copies.size} {Gate.waiters().size}")
  }
}
END
  stet check tmp/misuse.stet 2>&1
}

check_copying 'paths.step("a")'
for value in 'pathexpr.new_gate(paths)' 'pathexpr.enter(paths.step("a"))'; do
  if ! check_copying "$value" | grep -q "can't be copied"; then
    echo "a program can copy $value"
    exit 1
  fi
done
