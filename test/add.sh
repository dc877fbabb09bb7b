#!/bin/sh
# Adds the package to a new program by the command in README.md, and then builds and runs each of
# the examples there. `stet add` leaves out proofs/ and searches less hard than the gate does, so a
# guard can be proved here and not for a user.
set -eu

package=$PWD
work=$(mktemp -d)
trap 'rm -rf "$work"' EXIT
cd "$work"

fail() {
  echo "$1" >&2
  exit 1
}

stet new program tool empty > /dev/null
cd program
name=$(sed -n 's/.*`stet add PATH_TO_THIS_FOLDER \([^`]*\)`.*/\1/p' "$package/README.md")
stet add "$package" "$name" > ../added 2>&1 || fail "$(cat ../added)"
if grep 'error' ../added; then fail "adding the package printed an error"; fi

awk '/^```/ { file = /^```stet/ ? "../example" ++count : ""; next } file { print > file }' \
  "$package/README.md"

for example in ../example*; do
  cp "$example" src/main.stet
  stet build -o ../built
  ../built > ../printed

  # The comment after each print shows how its line ends.
  sed -n 's|.*Console\.print(.*)  // ||p' "$example" > ../shown
  paste ../printed ../shown |
    awk -F '\t' '$2 == "" || substr($1, length($1) - length($2) + 1) != $2 { exit 1 }' ||
    fail "an example printed \"$(cat ../printed)\", but shows \"$(cat ../shown)\""
done
