#!/bin/sh
# Tests run vector code a lane at a time. This runs them again on the real instructions, so that the
# built code is compared with the plain version at each size and limit where its path changes.
set -e

stet test --optimized
