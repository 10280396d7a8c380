#!/bin/sh
# Follows README.md as a new user would. Its example has to print what's shown, with no warning.
set -e
package=$PWD
folder=$(mktemp -d)
trap 'rm -r "$folder"' EXIT

# Prints the README's block of code in this language.
block() {
  sed -n "/^\`\`\`$1\$/,/^\`\`\`\$/p" "$package/README.md" | sed '1d;$d'
}

cd "$folder"
stet new reading tool empty
cd reading
stet add "$package" school/nextbook
block stet > src/main.stet

stet check > ../report 2>&1 || { cat ../report; exit 1; }
if grep -i warning ../report; then exit 1; fi
stet run src/main.stet > ../printed
block text | diff - ../printed
