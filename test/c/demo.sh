# Runs the demo where its search is too large. It's a part of hosts.sh.

# Huber's and Moser's contracts are for just 750 liters.
sed -e 's/agreed_liters = 50000/agreed_liters = 750/' \
  -e 's/agreed_liters = 20000/agreed_liters = 750/' demo/planner.c > dist/nearly_filled.c
compile dist/nearly_filled.c dist/nearly_filled
dist/nearly_filled > dist/nearly_filled.txt
diff test/c/nearly_filled.txt dist/nearly_filled.txt
