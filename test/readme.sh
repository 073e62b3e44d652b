#!/bin/sh
# README.md's code has to run as it's shown, in a separate program, and print what that page says.
set -eu

. test/caller_setup.sh

# Prints all the page's blocks that are in this language.
blocks() {
  sed -n "/^\`\`\`$1\$/,/^\`\`\`\$/p" "$package/README.md" | grep -v '^```'
}

blocks stet > main.stet
blocks text > expected
stet run main.stet > printed
diff expected printed
