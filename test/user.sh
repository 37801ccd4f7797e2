#!/bin/sh
# Uses the package from another project, since a user's build can be made to prove the package's
# claims again for that user's own types.
set -eu

package=$PWD
work=$(mktemp -d)
trap 'rm -rf "$work"' EXIT

# Prints a block of README.md, given its language and its number among those.
readme_block() {
  awk -v fence="\`\`\`$1" -v wanted="$2" '
    $0 == "```" { inside = 0 }
    inside { print }
    $0 == fence { inside = ++seen == wanted }
  ' "$package/README.md"
}

stet new "$work/user" tool empty
cd "$work/user"
rm -f src/*.tests
stet add "$package" local/checkorder

for example in 3 2 1; do
  # The README's example prints what it says.
  readme_block stet $example > src/main.stet
  stet run src/main.stet > "$work/printed"
  readme_block text $example | diff - "$work/printed"

  # A user with no claims has none of the package's to prove. A `proved require` on a `pub fn` in
  # src/ would change that, and so would a `must` line in checkorder.stet. The report would then
  # list what those proofs assume.
  stet prove -v > "$work/report" 2>&1 || { cat "$work/report"; exit 1; }
  if grep '^Assumed' "$work/report"; then exit 1; fi
done

# A user who has a claim can prove it, even though the lookups' type has only one value.
cat >> src/main.stet <<'END'

pub fn records_when_new(checks: [Check<Test, Source>], lookups: [Lookup<Source>]) -> Int {
  claim if succeeds { result == 0 }

  Checker.new(checks, lookups).records
}

pub fn records_when_pooled(saves: [Text], checks: [Check<Test, Source>]) -> Int {
  claim if succeeds { result >= 0 }

  Checker.restore(Checker.pool(none, saves, checks).save(), checks).records
}
END
sed -i.old 's/^type /pub type /' src/main.stet
stet prove --thorough
