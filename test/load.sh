#!/bin/sh
# Runs the built program on the load that it's tuned on. The checksums are of what it printed and
# saved before it was tuned, so a change that's only for speed must leave them as they are.
set -e

check() {
  test "$(cksum < "$1")" = "$2" || { echo "$1 has changed" >&2; exit 1; }
}

"$(dirname "$0")/../slow/load.sh"
check bells "2625907932 74660"
check score "2903556713 730943"

"$PROGRAM" bells score > default_report
check default_report "4145258990 2998"

"$PROGRAM" bells score --bars 3000 --changes 100000 --out gentler > full_report
check full_report "1541821019 1869685"
check gentler "3426359419 844348"
