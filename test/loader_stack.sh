#!/bin/sh
# The loader has one sector of buffer, which its caller owns. A claim keeps it off the heap, and
# this keeps a second one off the stack. It runs in the package's folder.
set -eu

# This covers all three ways of loading. The deepest, `load_working`, takes 1,168 bytes on x86-64.
# Keep the margin well under a sector. README.md has this too.
limit=1200

stet build --lib c test/stack/first_stage.stet -o tmp/first_stage
used=$(sed -n 's/^#define first_stage_stet_own_stack \([0-9]*\)$/\1/p' tmp/first_stage/first_stage.h)
echo "The loader's own frames take ${used:?is missing from the header} bytes of stack, and may take $limit."
[ "$used" -le "$limit" ]
