#!/bin/sh
# Every scene of test/graphics-restart.mjs, which together take over a minute.
set -e
cd "$(dirname "$0")/.."
stet build
SITE=site/tmp/site test/graphics-restart.mjs --all
