#!/bin/sh
# Runs large experiments through the built program, $PROGRAM.
set -eu

expect_line() {
  grep -qE -- "$2" "$1" || { echo "expected /$2/ in $1, but got: $(head -20 "$1")"; exit 1; }
}

expect_refusal() {
  code=0
  "$PROGRAM" "$1" > out 2> err || code=$?
  [ "$code" = 1 ] || { echo "$1: expected exit code 1, but got $code: $(cat err)"; exit 1; }
  expect_line err "$2"
}

# A thousand treatments in three blocks, with a run lost from every tenth.
treatments() {
  awk -v noise="$1" 'BEGIN {
    srand(1); print "block,a,b,c,y"
    for (t = 0; t < 1000; t++) {
      mean = int(2000 * rand()) / 100
      for (block = 0; block < 3; block++) {
        y = (block == t % 3 && t % 10 == 7) ? "NA" : mean + block / 10 + noise * rand()
        print block "," int(t / 100) "," int(t / 10) % 10 "," t % 10 "," y
      }
    }
  }'
}

treatments 3 | "$PROGRAM" > out
expect_line out '^a:b:c +729 '
expect_line out '^Error +1898 '
expect_line out '^Total +2899 '
expect_line out '  [a-zA-Z][0-9]+-[a-zA-Z][0-9]+$'
tail -1 out > last
expect_line last '^A code such as a-d stands for every letter from a to d\.$'

# The rounding errors of a fit that size aren't taken for chance.
treatments 0 | "$PROGRAM" > out
expect_line out 'fits every run exactly'

# Many runs of a few treatments.
awk 'BEGIN {
  srand(2); print "a,b,y"
  for (n = 0; n < 300000; n++) print n % 3 "," n % 4 "," n % 3 + rand()
}' | "$PROGRAM" --means a > out
expect_line out '^Error +299988 '
expect_line out '^0 +100000 +0\.(49|50)[0-9]+ +0\.0009[0-9]+ +c$'

# Ten thousand pairs, each of which is a block.
awk 'BEGIN {
  srand(5); print "rep,a,y"
  for (n = 0; n < 10000; n++) print n ",p," n + rand() "\n" n ",q," n + 1 + rand()
}' > pairs
timeout 60 "$PROGRAM" pairs > out || { echo "10,000 pairs weren't analyzed in a minute"; exit 1; }
expect_line out '^Error +9999 '

# The time grows in step with the number of blocks, whatever their size, and with runs lost too.
for size in 30 6 4; do
  blocks=$((240000 / size))
  awk -v size="$size" 'BEGIN {
    srand(6); print "block,a,b,y"
    for (n = 0; n < 240000; n++) {
      print int(n / size) "," n % 2 "," int(n % size / 2) "," (n % 11 == 0 ? "NA" : rand())
    }
  }' > blocked
  timeout 60 "$PROGRAM" blocked > out || { echo "$blocks blocks took over a minute"; exit 1; }
  expect_line out "^block +$((blocks - 1)) .* (0\.9|1\.0)[0-9] +[0-9.]+\$"
  expect_line out '^Error .* 0\.08[23][0-9]+$'
done

# 60,000 blocks within replicates get the report that they do when they're relabelled by hand.
# A line of spaces after each run counts just as an empty one does.
field_book() {
  awk -v by_hand="$1" 'BEGIN {
    srand(7); print "rep,block,a,y"
    for (n = 0; n < 240000; n++) {
      rep = int(n / 200)
      block = (by_hand ? rep "-" : "") int(n / 4) % 50
      print rep "," block "," n % 4 "," (n % 11 == 0 ? "NA" : rand())
      print by_hand ? "" : "  "
    }
  }'
}

field_book 0 > nested
timeout 60 "$PROGRAM" nested > out || { echo "nested blocks took over a minute"; exit 1; }
expect_line out '^block +59999 '
field_book 1 | "$PROGRAM" > by_hand
diff by_hand out

# Blocks of two link 500 varieties in a chain. It can be analyzed until one link is missing.
chain() {
  awk -v missing="$1" 'BEGIN {
    srand(3); print "block,variety,y"
    for (n = 0; n < 998; n++) {
      link = int(n / 2)
      if (link != missing) print n "," link "," rand() "\n" n "," link + 1 "," rand()
    }
  }'
}

chain -1 | "$PROGRAM" > out
expect_line out '^variety +499 '
chain 250 > broken
expect_refusal broken 'variety is confounded'

# Sixty factors have too many interactions to list, but an empty combination is soon found.
awk 'BEGIN {
  srand(4)
  for (f = 0; f < 60; f++) printf "f%d,", f
  print "y"
  for (n = 0; n < 2000; n++) {
    for (f = 0; f < 60; f++) printf "%d,", rand() < 0.5
    print rand()
  }
}' > wide
expect_refusal wide 'has an empty combination'

# A thousand whole plots, with runs lost. The arguments count the blocks, the whole-plot levels, the
# plots of each in a block, and the levels within a plot.
split_plots() {
  awk -v blocks="$1" -v levels="$2" -v units="$3" -v size="$4" 'BEGIN {
    srand(8); print "block,a,unit,b,y"
    for (plot = 0; plot < blocks * levels * units; plot++) {
      where = int(plot / levels / units) "," plot % levels "," int(plot / levels) % units
      for (b = 0; b < size; b++) {
        print where "," b "," (plot >= levels && b > 0 && rand() < 0.3 ? "NA" : b + rand())
      }
    }
  }' > plots
  timeout 60 "$PROGRAM" plots -w a -u unit > out || { echo "plots $* failed or took a minute"; exit 1; }
  expect_line out '^Plots +1,000 whole plots'
  expect_line out "^Plot error +$((1001 - $1 - $2)) .* 0\.0[789][0-9]+\$"
}

split_plots 500 2 1 4
split_plots 1 2 500 50
split_plots 20 50 1 10  # Its comparisons have hundreds of different degrees of freedom.

# In these trials, two treatments that share a level are compared far more finely than others are.
# The arguments are the table, the seconds that it may take, and the options.
expect_small_report() {
  table=$1 seconds=$2
  shift 2
  timeout "$seconds" "$PROGRAM" "$table" "$@" > out || { echo "$table failed or was slow"; exit 1; }
  [ "$(wc -c < out)" -lt 1000000 ] || { echo "$table: the report has $(wc -c < out) bytes"; exit 1; }
  [ "$(grep -c '  Letters$' out)" = 3 ] || { echo "$table: expected 3 tables of letters"; exit 1; }
}

normal='function normal() { return sqrt(-2 * log(1 - rand())) * cos(6.2831853 * rand()) }'

awk "$normal"' BEGIN {
  srand(9); print "variety,site,y"
  for (s = 0; s < 5; s++) site[s] = normal()
  for (v = 0; v < 200; v++) {
    variety = 100 + normal()
    for (s = 0; s < 5; s++) printf "v%d,s%d,%.2f\n", v, s, variety + site[s] + normal()
  }
}' > sites
expect_small_report sites 10 --order 1

awk "$normal"' BEGIN {
  srand(10); print "block,water,seed,y"
  for (s = 0; s < 10; s++) seed[s] = 5 * normal()
  for (n = 0; n < 600; n++) {
    plot = 100 + 5 * normal()
    for (s = 0; s < 10; s++) printf "%d,w%d,s%d,%.2f\n", n / 200, n % 200, s, plot + seed[s] + normal()
  }
}' > waterings
expect_small_report waterings 60 --whole water
