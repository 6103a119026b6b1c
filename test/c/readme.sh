# Runs README.md's examples as they're shown. It's a part of hosts.sh.

fail() { echo "$1" >&2; exit 1; }

# Prints the block of C that has some text in it.
example_with() {
  awk -v text="$1" '
    /^```/ { if (is_c && index(block, text)) found = block; is_c = $0 == "```c"; block = ""; next }
    { block = block $0 "\n" }
    END { printf "%s", found; exit found == "" }' README.md ||
    fail "README.md has no example with '$1'"
}

# Expects a program to print these lines, and to have each in a comment. The compiler's warnings
# refuse one that gives an optional field a bare number.
run_example() {
  program=dist/$1
  shift
  compile "$program.c" "$program"
  "$program" > "$program.txt"
  printf '%s\n' "$@" | diff - "$program.txt"
  for line; do grep -qF "// $line" "$program.c" || fail "README.md doesn't say '$line'"; done
}

# The first one is built by README.md's own commands, though it's saved in dist.
example_with 'bucking_Market_best_plan(&market, &trunk, &saw, buyers);' > dist/first.c
sed -n '/^```sh/,/^```$/p' README.md | sed '/^```/d; s| plan.c | dist/first.c |' > dist/first.sh
sh -e dist/first.sh > dist/first.txt
[ "$(tail -n 1 dist/first.txt)" = '2 logs, 7520 cents' ] || fail "README.md's commands don't run it"

# The example of quotas goes inside the first one.
example_with '.sold_length_cm = ' > dist/quotas.part
sed '/2 logs, 7520 cents/r dist/quotas.part' dist/first.c > dist/example_quotas.c
run_example example_quotas 'from 100 to 510 cm' 'from 520 to 930 cm' '2 logs, 7520 cents' \
  '385 liters, 3850 of 7520 cents'

# With none of Huber's Fichte C allowed, Moser gets all of a knotty trunk.
example_with '.grade = ' > dist/example_grade.c
run_example example_grade '0 used, 3 logs, 4084 of 6212 cents'

# C takes a bare number for an optional field's flag. So each such field has to be shown in one of
# the examples above, and has to have a warning in README.md and in its description.
fields=$(sed -n 's/^  bucking_[A-Za-z]*OrNone \([a-z_]*\);.*/\1/p' dist/c/bucking.h)
[ -n "$fields" ] || fail "bucking.h seems to have no optional fields"
for field in $fields; do
  grep -qF ".$field = {true, " dist/example_*.c || fail "no example shows how to write $field"
  grep -q "bare number.*\.$field = [0-9]" README.md || fail "README.md doesn't warn about $field"
  awk -v field="$field;" '
    $1 == "//" { description = description $0; next }
    $2 == field && description ~ /[{]true, .*bare number/ { is_warned = 1 }
    { description = "" }
    END { exit !is_warned }' dist/c/bucking.h || fail "the description of $field has no warning"
done
