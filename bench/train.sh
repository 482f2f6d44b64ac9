# The work that src/main.counts is taken from. Take it again after rewriting the busiest code:
#
#     stet build --profile -- sh bench/train.sh FOLDER
#
# FOLDER is one that make_load.py has filled.

# Counting is very slow on several cores.
export STET_CORES=1

check() { tmp/main "$@" > /dev/null || true; }

check "$1/rules.json" "$1/weld00.csv"
check "$1/rules.json" "$1/weld01.csv" --svg "$1/out.svg"
check "$1/rules.json" "$1/weld07.csv" --svg "$1/out.svg"
check examples/rules.json examples/weld.csv --svg "$1/out.svg"

# Work that's left out can get slower: quoted ids, accented ones, and flaws all at one position.
for change in 's/^I[0-9]*/"&"/' 's/^I/Ø/' '2,$s/,[^,]*/,0/'; do
  head -n 20000 "$1/weld00.csv" | sed "$change" > "$1/unusual.csv"
  check "$1/rules.json" "$1/unusual.csv" --svg "$1/out.svg"
done
