# What the scripts here and in slow/ share. They read it from the project's folder, and it isn't a
# test itself.
set -eu
package=$PWD
scratch=$(mktemp -d)
trap 'rm -rf "$scratch"' EXIT

# Builds a benchmark and runs it for at most some seconds, which should leave room for a slow, busy
# machine. Its answers have to be those on standard input.
expect_answers() {
  benchmark=$1 seconds=$2
  cat > "$scratch/expected"
  stet build "$benchmark" -o "$scratch/benchmark"
  timeout "$seconds" "$scratch/benchmark" > "$scratch/answers"
  diff "$scratch/expected" "$scratch/answers"
}

# Goes to a new project that has added the package, as a user's would.
enter_user_project() {
  cd "$scratch"
  stet new user tool empty
  cd user
  stet add "$package" local/codewords
}
