#!/bin/sh
# Adds the package to a new program that has its own type of item, and releases that. Nothing in the
# package may be reported as able to panic, and its proofs have to hold for that type too.
set -eu
package=$PWD
folder=$(mktemp -d)
trap 'rm -rf "$folder"' EXIT
cd "$folder"
stet new user tool empty
cd user
rm -f src/*.tests test/*
stet add "$package" local/lane > ../added 2>&1 || { cat ../added; exit 1; }
if grep panic ../added; then exit 1; fi

cat > src/main.stet <<'END'
import local/lane { Lane }
import local/lane/network { Network }

unique type Parcel { name: Text, weight: F64 }

fn main() {
  var belt = Lane<Parcel>.new(20)
  for start in [0, 5, 10, 15] { belt.insert(start, 3, Parcel { name: "p{start}", weight: 1.0 }) }
  for position in [4, 9] { belt.place_gate(position) }
  belt.remove_gate(4)
  _ = belt.remove(10)
  if edit belt.get(1) is some(parcel) { parcel.name = "last" }
  for item in belt.advance(8, :open) { Console.print("{item.value.name} left") }
  for item in belt.items() { Console.print("{item.value.name} is on {item.start}..{item.end}") }
  Console.print("{belt.gaps()} {belt.gates()} {belt.fits(0, 3)} {belt.has_gate(4)}")

  var plant = Network<Parcel>.new()
  feeder = plant.add(belt, 7)
  trunk = plant.add(Lane(5), 2)
  plant.join(feeder, trunk, 3)
  plant.set_turns(trunk, 3, true)
  Console.print("{plant.has_turns(trunk, 3)}")
  plant.remove_gate(feeder, 9)
  _ = plant.advance(3)
  if plant.jam(feeder) is some(reason) { Console.print("{reason}") }
  plant.set_exit(trunk, :open)
  for item in plant.advance(3) { Console.print("{item.value.name} left in tick {item.tick}") }
}
END
stet check --fix
stet release
out/main > ../output
diff - ../output <<END
p15 left
p5 is on 6..9
last is on 3..6
[11, 0, 3] [9] true false
true
another item is in the way
p5 left in tick 1
last left in tick 2
END
