#!/bin/sh
# The crash test at a player's pace, which takes over two minutes. Run it from the project's top.
set -e
stet build
SITE=site/tmp/site SECONDS_A_MOVE=6 test/crash.mjs
