#!/bin/sh
# Runs bench/full_budget.stet as `stet build` makes it, since its limits are for optimized code.
set -eu

work=$(mktemp -d)
trap 'rm -rf "$work"' EXIT

stet build bench/full_budget.stet -o "$work/full_budget"
"$work/full_budget"
