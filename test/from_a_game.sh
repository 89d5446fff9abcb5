#!/bin/sh
# Adds the library to a new project, as a game's author would, and runs README.md's example there.
# It starts in an empty folder.
set -eu

library=$(cd "$(dirname "$0")/.." && pwd)

stet new game tool empty
cd game
stet add "$library" games/hexsight

sed -n '/^```stet$/,/^```$/p' "$library/README.md" | grep -v '^```' > src/example.tests
grep -q '^test ' src/example.tests
stet test src/example.tests
