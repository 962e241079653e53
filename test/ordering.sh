#!/bin/sh
# A factor that orders the events mustn't slow a fit much. Only an optimized build can show that.
set -e
stet build bench/ordering.stet -o tmp/ordering
tmp/ordering
