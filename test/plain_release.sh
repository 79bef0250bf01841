#!/bin/sh
# Releases README.md's examples in a new project. A program that makes no claims mustn't have to
# prove any of the package's, since a proof that's made again for its own symbols can fail.
. test/helpers.sh
enter_user_project

# Prints the README's nth block of one kind.
block() {
  awk -v fence='```'"$1" -v wanted="$2" '
    /^```/ { is_wanted = $0 == fence && ++seen == wanted; next }
    is_wanted
  ' "$package/README.md"
}

# Each example is followed by a block of text, which is what it prints.
count=$(grep -c '^```stet$' "$package/README.md")
for example in $(seq "$count"); do
  block stet "$example" > src/main.stet
  stet release > report 2>&1 || { cat report; exit 1; }
  if grep '^Proved .* claim' report; then
    echo "a release that makes no claims had to prove the package's"
    exit 1
  fi

  out/main > printed
  block text "$example" | diff - printed
done
