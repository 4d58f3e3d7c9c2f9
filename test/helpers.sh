# What the scripts here share. They read it with `.`, and it has no #! line, so it isn't run itself.
set -e

folder=$(mktemp -d)
trap 'rm -r "$folder"' EXIT
program="$folder/program"

# Builds a file as $program. Any more arguments go to the build.
build() { stet build "$@" -o "$program"; }
