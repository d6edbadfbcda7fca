#!/bin/sh
# Releases a program that imports the package and gives Sessions types of its own. A `proved require`
# in the package would have to be proved again for those types, and could stop that release.
set -e
package=$PWD
folder=$(mktemp -d)
trap 'rm -rf "$folder"' EXIT
cd "$folder"
stet new . tool empty
stet add "$package" you/lazy
rm -f src/*.tests
cat > src/main.stet <<'END'
must only panic explicitly

import you/lazy { Sessions }

data Hit { who: Text, at: Int, weight: F64, tags: Set<Text> }

fn main() {
  var hits = Deque.of([Hit { who: "ann", at: 1, weight: 0.5, tags: Set() }])
  var sessions = Sessions<(Text, Int), Hit>(3)
  session = sessions.next(() => hits.pop_front(), hit => (copy hit.who, 0), hit => hit.at)
  Console.print("{session?.start else 0} {sessions.next_at(9)?.end else 0}")
}
END
stet release
