#!/bin/sh
# A separate program that adds the package has to be able to prove that its calls never panic. It
# proves the package's code again, in another way than this project does.
#
# This only proves the calls of the check. With --all, it proves the others too, which is slow.
set -eu

. test/caller_setup.sh
cat > main.stet <<'END'
import records/onespelling { Layout, Place }

pub fn check(layout: Layout, message: [u8]) -> Bool {
  claim never panics

  layout.is_canonical(message)
}

pub fn check_and_end(layout: Layout, message: [u8]) -> Bool {
  claim never panics
  claim terminates

  layout.is_canonical(message)
}

pub fn rewrite(layout: Layout, message: [u8], limit: Size?) -> List<u8>? {
  claim never panics

  layout.rewrite(message, limit) catch _ { none }
}

pub fn compare(layout: Layout, a: [u8], b: [u8], limit: Size?, count: Size) -> List<Place>? {
  claim never panics

  layout.differences(a, b, limit, count) catch _ { none }
}

fn main() {}
END

if [ "${1:-}" = --all ]; then
  stet prove --time-limit none main.stet
else
  stet prove --time-limit none main.stet check check_and_end
fi
