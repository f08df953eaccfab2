#!/bin/sh
# Tests the output and exit codes of the built program, $PROGRAM. It runs in an empty folder.
set -eu

# Runs a command, saves what it prints in the files out and err, and checks its exit code.
expect_exit() {
  expected_code=$1
  shift
  code=0
  "$@" > out 2> err || code=$?
  if [ "$code" != "$expected_code" ]; then
    echo "$*: expected exit code $expected_code, but got $code: $(cat err)"
    exit 1
  fi
}

expect_text() {
  grep -qF -- "$2" "$1" || { echo "expected '$2' in $1, but got: $(cat "$1")"; exit 1; }
}

expect_exit 0 "$PROGRAM" --help
expect_text out usage

expect_exit 2 "$PROGRAM" learn missing -o recipe.json
expect_text err 'no such file or folder'

example=$(dirname "$0")/../example
expect_exit 0 "$PROGRAM" learn "$example/samples" -o recipe.json
expect_exit 0 "$PROGRAM" extract recipe.json "$example/backlog" -o results
expect_text out '2 records, 3 set aside for review'
diff - results/records.csv <<'END'
source file,customer,order,date,items,total
a.txt,José Núñez,FK-11210,2027-01-04,4,64.95
b.txt,Priya Rao,FK-11211,2027-01-04,25,"2,310.00"
END
for name in c.txt d.txt e.txt; do cmp "$example/backlog/$name" "results/review/$name"; done

ls -ld results > listing
expect_text listing drwx------

expect_exit 0 "$PROGRAM" learn "$example/orders/samples" -o orders.json
expect_exit 0 "$PROGRAM" extract orders.json "$example/orders/backlog" -o orders
expect_text out '1 record with 2 items, 1 set aside for review'
diff - orders/items.csv <<'END'
source file,item number,qty,name,price
a.txt,1,1,Tea towel,5.00
a.txt,2,12,Spoon,0.50
END

# A full standard output is a problem like any other, and what was finished is kept.
to_full_output() { "$PROGRAM" "$@" > /dev/full; }
expect_exit 2 to_full_output extract recipe.json "$example/backlog" -o unseen
expect_text err "glean: couldn't write to standard output"
diff -r results unseen
expect_exit 2 to_full_output learn "$example/samples" -o unseen.json
cmp recipe.json unseen.json
expect_exit 2 to_full_output --help

# The pile is a backlog too.
expect_exit 0 "$PROGRAM" extract recipe.json results/review -o again
expect_text out '0 records, 3 set aside for review'

# A link or a pipe is listed, and doesn't stop the other notices.
mkdir odd
cp "$example/backlog/a.txt" odd/
ln -s a.txt odd/link
mkfifo odd/pipe
expect_exit 1 "$PROGRAM" extract recipe.json odd -o odd-results
expect_text err "couldn't read 2 files"
expect_text odd-results/records.csv FK-11210
expect_text odd-results/review.csv 'link,,"unreadable'
expect_text odd-results/review.csv 'pipe,,"unreadable'

# A link can't hide that the output is inside an input.
ln -s odd shortcut
expect_exit 2 "$PROGRAM" extract recipe.json odd -o shortcut/results
expect_text err "can't be inside the backlog"
cp -R "$example/samples" samples
ln -s samples/new.json dangling
expect_exit 2 "$PROGRAM" learn samples -o dangling
test ! -e samples/new.json

mkdir many
cat > n.json <<'END'
{"fields": [{"name": "n", "before": "", "after": "\n", "classes": ["digits"], "symbols": ""}]}
END
for i in $(seq 1001); do
  echo "$i" > "many/good$i"
  echo none > "many/bad$i"
done
expect_exit 0 "$PROGRAM" extract n.json many -o many-results
expect_text out '1,001 records, 1,001 set aside for review'

mkdir empty
expect_exit 0 "$PROGRAM" extract recipe.json empty -o no-results
expect_text out '0 records, 0 set aside for review'
expect_exit 1 "$PROGRAM" learn empty -o no-recipe.json
