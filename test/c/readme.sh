# Runs README.md's examples as they're shown. It's a part of hosts.sh.

# Prints the block of C that has some text in it.
example_with() {
  awk -v text="$1" '
    /^```/ { if (is_c && index(block, text)) found = block; is_c = $0 == "```c"; block = ""; next }
    { block = block $0 "\n" }
    END { printf "%s", found; exit found == "" }' README.md ||
    { echo "README.md has no example with '$1'" >&2; exit 1; }
}

# With none of Huber's Fichte C allowed, Moser gets all of a knotty trunk.
example_with '.grade = ' > dist/grade_quota.c
compile dist/grade_quota.c dist/grade_quota
dist/grade_quota > dist/grade_quota.txt
echo '0 used, 3 logs, 4084 of 6212 cents' | diff - dist/grade_quota.txt
