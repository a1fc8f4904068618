#!/bin/sh
# Releases each program in slow/programs as its user would, with the package added, and checks what
# it prints. To release just some of them, give their names.
#
# `stet add` mustn't warn that the package can panic, and no release may rest on unproved library
# code. A plain release still lists the package's guards. It's no_panic that proves that they can't
# fail.
set -eu

# Runs a command, which has to succeed without printing the words that are given first.
run_without() {
  words=$1
  shift
  "$@" > "$folder/said" 2>&1 || { cat "$folder/said"; exit 1; }
  if grep "$words" "$folder/said"; then exit 1; fi
}

package=$PWD
[ $# -gt 0 ] || set -- $(basename -s .txt slow/programs/*.txt)
folder=$(mktemp -d)
trap 'rm -rf "$folder"' EXIT
cd "$folder"
stet new user tool empty
cd user
rm -f src/*.tests test/*
run_without panic stet add "$package" local/lane

for name in "$@"; do
  echo "Releasing $name"
  sed 's|^import lane|import local/lane|; s|^import network|import local/lane/network|' \
    "$package/slow/programs/$name.stet" > src/main.stet
  stet check --fix
  run_without "unproved library code" stet release
  out/main | diff "$package/slow/programs/$name.txt" -
done
