# Shared by the scripts that use the package from outside, as its users do. It's read with `.`, and
# isn't a test itself.

package=$PWD
scratch=$(mktemp -d)
trap 'rm -rf "$scratch"' EXIT

# Proofs keep every core busy, so they give way to the scripts that are being timed.
renice -n 19 $$ > /dev/null

# Makes a separate program from standard input, adds the package to it, and goes to its folder.
new_program() {
  mkdir "$scratch/$1"
  cd "$scratch/$1"
  cat > "$scratch/$1.stet"
  stet new . tool empty > /dev/null
  stet add "$package" audio/peak_limiter
  mv "$scratch/$1.stet" src/main.stet
}

# Releases that program, runs it with any arguments, and compares its output with standard input.
expect_release_to_print() {
  cat > "$scratch/expected"
  stet release -o out/program
  out/program "$@" > "$scratch/printed"
  diff "$scratch/expected" "$scratch/printed"
}
