#!/bin/sh
# A separate program that adds the package has to be able to prove that its calls never panic. It
# proves the package's code again, in another way than this project does.
set -eu

package=$PWD
program=$(mktemp -d)
trap 'rm -rf "$program"' EXIT
cd "$program"

cp "$package/package.stet" .
cat > main.stet <<'END'
import records/onespelling { Layout }

pub fn check(layout: Layout, message: [u8]) -> Bool {
  claim never panics

  layout.is_canonical(message)
}

fn main() {}
END

stet add "$package" records/onespelling
stet prove --time-limit none main.stet check
