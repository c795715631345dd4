#!/bin/sh
# Plain tests run vector code a lane at a time. This runs the block tests on the real instructions.
exec stet test --optimized tests/blocks.tests
