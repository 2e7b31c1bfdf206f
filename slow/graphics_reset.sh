#!/bin/sh
# Resets the browser's graphics under every kind of picture, which takes a minute or two.
set -e
cd "$(dirname "$0")/.."
stet build
SITE=site/tmp/site test/graphics_reset.mjs --all
