#!/bin/sh
# Follows README.md's first program in a new project, and checks that it prints what's shown.
. test/common

# Prints the README's block of code in this language.
block() { sed -n "/^\`\`\`$1\$/,/^\`\`\`\$/p" "$package/README.md" | sed '1d;$d'; }

package=$PWD
cd "$work"
stet new watch tool empty
cd watch
stet add "$package" volcano/motifs
block stet > src/main.stet
stet run > "$work/printed"
block text | diff - "$work/printed"
