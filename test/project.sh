# What the scripts share. They read this with `.` from the package's folder. It has no #! line, so
# `stet test --scripts` doesn't run it by itself.

package=$PWD
scratch=$(mktemp -d)
trap 'rm -rf "$scratch"' EXIT

# Makes an empty project in $scratch/$1 and moves into it, with the package in folder $2 as net/red.
enter_new_project() {
  mkdir "$scratch/$1"
  cd "$scratch/$1"
  cp "$package/package.stet" .
  stet add "$2" net/red
}
