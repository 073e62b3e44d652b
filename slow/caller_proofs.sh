#!/bin/sh
# Proves in a separate program that none of the three calls panics. Run it from the package's folder.
exec test/caller_proofs.sh --all
