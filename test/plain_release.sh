#!/bin/sh
# Releases README.md's examples in a new project. A program that makes no claims mustn't have to
# prove any of the package's, since a proof that's made again for its own symbols can fail.
. test/helpers.sh
enter_user_project

release_example() {
  awk -v wanted="$1" '/^```/ { fences++; next } fences == 2 * wanted - 1' "$package/README.md" > src/main.stet
  stet release > report 2>&1 || { cat report; exit 1; }
  if grep '^Proved .* claim' report; then
    echo "a release that makes no claims had to prove the package's"
    exit 1
  fi
}

release_example 1
test "$(out/main)" = "lookahead: 1 symbol
room: 1/4
word 0
word 1
word 0
safe to add: [['0', '1', '1']]"

release_example 2
test "$(out/main)" = "00011111
[0, 2]"
