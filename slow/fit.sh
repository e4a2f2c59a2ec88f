#!/bin/sh
# test/fit.mjs on twenty times as many random windows, which takes a few minutes. Run it from the
# project's top, after `stet build`.
SITE=${SITE:-site/tmp/site} WINDOWS=200 exec test/fit.mjs
