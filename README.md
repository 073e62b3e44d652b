# onespelling
Rewrites offset-linked messages into a single canonical byte form, so that equal values can be recognized by comparing their bytes.
