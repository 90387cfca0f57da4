#!/bin/sh
# Releases a program that claims `never panics` around each way of reading, as a user would. Each
# has to prove much of the package again, from an empty cache and without proofs/found/, so this
# takes several minutes. Run it from the project's top.
set -eu

package=$PWD
work=$(mktemp -d)
trap 'rm -rf "$work"' EXIT
cd "$work"

# Standard input has the lines that add the numbers of `text` to `total`.
release() {
  name=$1 text=$2 lines=$(cat)
  (
    export STET_CACHE="$work/$name.cache"
    stet new "$name" tool empty
    cd "$name"
    stet add "$package" local/doubles
    rm -f src/main.tests
    cat > src/main.stet <<END
import local/doubles

fn sum(text: [u8]) -> F64 {
  claim never panics
  var total = 0.0
$lines
  total
}

fn main() { Console.print("{sum("$text")}") }
END
    stet release
    test "$(out/main)" = 3
  )
}

release text "1 2" <<'END'
  doubles.parse_each(text, value => { total += value }) catch _ {}
END

release stream "1 2" <<'END'
  var stream = doubles.Stream()
  stream.push(text, value => { total += value }) catch _ {}
  stream.finish(value => { total += value }) catch _ {}
END

release number "3" <<'END'
  total += doubles.parse(text) catch _ { 0.0 }
END

release records '1\n2' <<'END'
  layout = doubles.Layout([:word(1)]) catch _ { return 0.0 }
  var stream = doubles.RecordStream(layout)
  stream.push(text, (_, values) => { for value in values { total += value } }) catch _ {}
  stream.finish((_, values) => { for value in values { total += value } }) catch _ {}
END

echo "All four programs were released."
