#!/bin/sh
# A release checks things that `stet prove` and `stet test` don't, so this builds one.
# It leaves out the tests and --verify, which slow/release.py runs.
out=$PWD/out/
cd "$(dirname "$0")/.." || exit
exec stet release --no-tests --target x86_64-linux-gnu -o "$out"
