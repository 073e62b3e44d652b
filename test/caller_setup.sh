# The other scripts source this, from the package's folder. It isn't a test, so it has no #! line.
#
# It moves to a temporary folder that holds a separate program, which has added the package. The
# script then writes that program's main.stet.

package=$PWD
program=$(mktemp -d)
trap 'rm -rf "$program"' EXIT
cd "$program"

cp "$package/package.stet" .
stet add "$package" records/onespelling
