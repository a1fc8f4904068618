#!/bin/sh
# Releases each program in slow/programs as its user would, with the package added, and checks what
# it prints. To release just some of them, give their names.
set -eu
package=$PWD
[ $# -gt 0 ] || set -- $(basename -s .txt slow/programs/*.txt)
folder=$(mktemp -d)
trap 'rm -rf "$folder"' EXIT
cd "$folder"
stet new user tool empty
cd user
rm -f src/*.tests test/*
stet add "$package" local/lane

for name in "$@"; do
  echo "Releasing $name"
  sed 's|^import lane|import local/lane|; s|^import network|import local/lane/network|' \
    "$package/slow/programs/$name.stet" > src/main.stet
  stet check --fix
  stet release
  out/main | diff "$package/slow/programs/$name.txt" -
done
