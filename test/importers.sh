#!/bin/sh
# Adds this package to a new program, and checks what the compiler lets that program do. No claim
# or test can say that a call is marked, or that some code doesn't compile.
set -eu

package=$PWD
scratch=$(mktemp -d)
trap 'rm -rf "$scratch"' EXIT

stet new "$scratch/tool" tool empty > /dev/null
cd "$scratch/tool"
stet add "$package" build/actionkeys > "$scratch/report" 2>&1 || { cat "$scratch/report"; exit 1; }
cp package.stet "$scratch/package.stet"

# Checks a program that has the declaration $1, and the line $2 in its limits, if one is given.
check() {
  awk -v limit="${2-}" '{ print } /^limits / && limit != "" { print "  " limit }' \
    "$scratch/package.stet" > package.stet
  printf 'import build/actionkeys\n\n%s\n' "$1" > src/main.stet
  stet check > "$scratch/report" 2>&1
}

give_up() {
  echo "$1"
  cat package.stet src/main.stet "$scratch/report"
  exit 1
}

accepted() {
  check "$@" || give_up "This should have been accepted:"
}

# The first argument is a pattern for the error, so that a typing mistake can't pass for a refusal.
refused() {
  error=$1
  shift
  if check "$@"; then give_up "This should have been refused:"; fi
  grep -q "error: $error" "$scratch/report" || give_up "This should have been refused with $error:"
}

declares='fn main() { _ = actionkeys.Action.new(["cc"], "gcc 13") }'
escapes='fn main() {
  var action = actionkeys.Action.new(["cc"], "gcc 13")
  action.allow_undeclared("HOME", none)
}'

# A program can ban the escape by its name, or along with every opt-out, and still declare actions.
accepted "$escapes"
for banned in build/actionkeys.Action.allow_undeclared "other opt-outs"; do
  accepted "$declares" "nobody may use $banned"
  refused "over-limits: .*allow_undeclared" "$escapes" "nobody may use $banned"
done

# A function that lists what it uses has to list the escape.
escapes_using() {
  echo "fn escape(edit action: actionkeys.Action) uses $1 { action.allow_undeclared(\"HOME\", none) }
fn main() {
  var action = actionkeys.Action.new([\"cc\"], \"gcc 13\")
  escape(edit action)
}"
}

accepted "$(escapes_using actionkeys.Action.allow_undeclared)"
refused "missing-uses: .*allow_undeclared" "$(escapes_using nothing)"

# A ban only holds if there's no other way to put a variable in an action or a plan, and the
# compiler can't tell that a new function is one. So these are all that may handle either. Before
# you add to them, see that yours can't let in an undeclared variable, or else mark it.
cat > "$scratch/handlers" << 'END'
pub Action is Equal
pub fn Action.new
pub fn derive
pub restricted fn Action.allow_undeclared
END

stet doc build/actionkeys --quiet | sed -n 's/^[| ]*pub /pub /p' | grep -Ew 'Action|Plan' |
  grep -Ev '^pub type (Action|Plan) ' | sed 's/(.*//' | LC_ALL=C sort |
  diff "$scratch/handlers" - > "$scratch/report" ||
  give_up "Only the listed functions should handle an action or a plan:"

# A program can read each of these fields, and can't change one behind the package's back.
for field in \
  ActionKey.digest ActionKey.description \
  Plan.key Plan.environment \
  Description.command Description.folders Description.inputs Description.env \
  Description.toolchain Description.outputs Description.escapes \
  Action.command Action.folders Action.inputs Action.env \
  Action.toolchain Action.outputs Action.escapes
do
  type=actionkeys.${field%.*}
  name=${field#*.}
  accepted "fn same(a: $type, b: $type) -> Bool { a.$name == b.$name }
fn main() {}"
  refused private-field "fn forge(edit a: $type, b: $type) { a.$name = b.$name }
fn main() {}"
done

# Nor can it build a key from an unsound one's digest and a sound one's description.
refused private-field 'fn forge(unsound: actionkeys.ActionKey, sound: actionkeys.ActionKey) {
  _ = actionkeys.ActionKey { digest: unsound.digest, description: sound.description }
}
fn main() {}'

# Prints the README's block number $2, of those in the language $1.
example() {
  awk -v fence='```'"$1" -v wanted="$2" \
    '/^```/ { inside = $0 == fence && ++seen == wanted; next } inside' "$package/README.md"
}

# The README's program prints what it shows, given its file and its lines for package.stet. The
# package has been added already.
example sh 1 | grep -v '^stet add ' | sh -e
example text 1 > "$scratch/grants"
awk 'NR == FNR { if (/^ /) below[heading] = $0; else heading = $1; next }
  { print }
  /^(limits|package) / { print below[$1] }' "$scratch/grants" "$scratch/package.stet" > package.stet
example stet 1 > src/main.stet
stet run > "$scratch/printed" 2> "$scratch/report" || give_up "The README's program should have run:"
example text 2 | diff - "$scratch/printed" > "$scratch/report" ||
  give_up "The README's program should print the key that it shows:"

# Its test works with the shipped fakes.
example stet 4 > src/main.tests
stet test > "$scratch/report" 2>&1 || give_up "The README's test should have passed:"
grep -q "1 test passed" "$scratch/report" || give_up "The README's test should have been run:"

# The README's own reader can serve a folder.
example stet 3 > src/index.stet
cat > src/main.stet << 'END'
import build/actionkeys { Action, Digest, Entry, Files }
import ./index { Index }

fn main() {
  var known = Index { digests: Map(), folders: Map() }
  known.digests["inc/a.h"] = Digest.of("a")
  known.folders["inc"] = [Entry { name: "a.h", is_folder: false }]
  plan = with Files = known { actionkeys.derive(Action.new(["cc"], "gcc 13", folders: ["inc"])) }
  for input in plan.key.description.inputs { Console.print(input.path) }
}
END

rm src/main.tests
stet run > "$scratch/report" 2>&1 || give_up "The README's reader should have run:"
grep -qx 'inc/a.h' "$scratch/report" || give_up "The README's reader should have listed inc/a.h:"
