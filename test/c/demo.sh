# Runs the demo where its search is too large. It's a part of hosts.sh.

# Huber's and Moser's contracts are for just 750 liters.
sed -e 's/agreed_liters = 50000/agreed_liters = 750/' \
  -e 's/agreed_liters = 20000/agreed_liters = 750/' demo/planner.c > dist/nearly_filled.c
compile dist/nearly_filled.c dist/nearly_filled
dist/nearly_filled > dist/nearly_filled.txt
diff test/c/nearly_filled.txt dist/nearly_filled.txt

# Prints what the demo has to say of a trunk, if the finest grid that has a plan is this one.
expected_for() {
  for grid in 1 10 20 50 100; do
    echo "(tried $grid)"
    if [ "$grid" -ge "$2" ]; then
      echo "Trunk $1"
      [ "$grid" = 1 ] || echo "  The search was too large, so this plan is on a grid of $grid cm."
      return
    fi
  done
  echo "Trunk $1: left uncut, since the search is too large even on a grid of 100 cm"
}

# Whichever grids are refused, the demo takes the finest that isn't, and begins each trunk afresh.
compile test/c/too_large.c dist/too_large
for finest in 1 10 20 50 100 101; do
  FINEST_CM=$finest dist/too_large > dist/too_large.txt
  { expected_for 1 $finest; expected_for 2 1; expected_for 3 $finest; } > dist/expected.txt
  sed '/^ *[0-9]* to /d; /has had/d; s/:.*quotas cost.*//' dist/too_large.txt |
    diff dist/expected.txt -
done

# In the last of those runs, the mills only had the second trunk's logs.
sed -n 's/.* has had \([0-9]*\) .*/\1/p' dist/too_large.txt > dist/delivered.txt
printf '%s\n' 472 0 346 | diff - dist/delivered.txt

# A mistake in the input still stops it.
sed 's/{1000, 400}/{1000, 4000}/' demo/planner.c > dist/mistyped.c
compile dist/mistyped.c dist/mistyped
status=0
dist/mistyped > dist/mistyped.txt 2>&1 || status=$?
[ $status = 1 ]
echo 'no plan: diameter 3 is more than twice diameter 2, so one of them must be wrong' |
  diff - dist/mistyped.txt
