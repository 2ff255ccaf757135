#!/bin/sh
# A release with --min merges fewer reads, so it can read a slot twice where another reads it once.
exec test/radiation.sh --min
