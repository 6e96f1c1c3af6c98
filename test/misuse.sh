#!/bin/sh
# The claims say what one report or give_up does. That a call gets at most one of them, and as the
# method that was chosen, rests on Choice's type, so check what a user's compiler refuses.
set -eu
mkdir -p tmp
trap 'rm -f tmp/misuse.stet' EXIT

# Checks a program that has a finder, and then does $1.
check() {
  cat > tmp/misuse.stet <<END
import crossover { Finder, Method }

fn main() {
  var finder = Finder.new([Method { name: "a" }, Method { name: "b" }])
  $1
}
END
  stet check tmp/misuse.stet 2>&1
}

# Expects $1 to be refused, with a message that contains $2.
refused() {
  if output=$(check "$1"); then
    echo "accepted: $1"
    exit 1
  fi
  echo "$output" | grep -qF "$2" || { echo "refused for another reason: $1"; echo "$output"; exit 1; }
}

check 'choice = finder.choose(1); finder.report(choice, 5)' > /dev/null
check 'choice = finder.choose(1); finder.give_up(choice, 5)' > /dev/null
refused 'choice = finder.choose(1); finder.report(choice, 5); finder.report(choice, 5)' 'use-after-move'
refused 'choice = finder.choose(1); finder.give_up(choice, 5); finder.give_up(choice, 5)' 'use-after-move'
refused 'choice = finder.choose(1); finder.give_up(choice, 5); finder.report(choice, 5)' 'use-after-move'
refused 'choice = finder.choose(1); finder.report(choice, 5); finder.give_up(choice, 5)' 'use-after-move'
refused 'var choice = finder.choose(1); choice.method = 0; finder.report(choice, 5)' 'readonly'
refused 'var choice = finder.choose(1); choice.size = 9; finder.report(choice, 5)' 'readonly'
