#!/bin/sh
# The example in README.md has to print what's shown below it.
set -e
block() { sed -n "/^\`\`\`$1\$/,/^\`\`\`\$/p" README.md | grep -v '^```'; }

mkdir -p tmp
block stet | sed 's|^import stats/cox|import ../cox|' > tmp/readme.stet
block text > tmp/readme.expected
stet build tmp/readme.stet --dev -o tmp/readme
tmp/readme | diff tmp/readme.expected -
