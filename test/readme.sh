#!/bin/sh
# Runs README.md's example, and checks that it prints just what README.md shows.
set -e
mkdir -p tmp/readme

block() { sed -n "/^\`\`\`$1\$/,/^\`\`\`\$/p" README.md | sed '1d;$d'; }

# Inside the package's own folder, it's imported without a scope.
block stet | sed 's|^import crew/rowing|import rowing|' > tmp/readme/main.stet
block text > tmp/readme/expected.txt
stet run tmp/readme/main.stet > tmp/readme/printed.txt
diff tmp/readme/expected.txt tmp/readme/printed.txt
