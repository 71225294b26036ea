#!/bin/sh
# Follows README.md as a new user would: adds the package to an empty program, and runs each example
# there. It also tries each answer in the table of rounding rules.
set -eu
. test/support/new_program.sh

# The first example is a program, whose output is the block of text. The others are tests.
awk '
  $0 == "```stet" { file = count++ ? "src/example_" count ".stet" : "src/main.stet"; next }
  $0 == "```text" { file = "expected.txt"; next }
  /^```/ { file = ""; next }
  file { print > file }
' "$package/README.md"

stet run > printed.txt
diff expected.txt printed.txt

# The table's heading has the divisions, such as "5 / 2", and each row has one rule's answers.
awk -F ' *[|] *' '
  BEGIN {
    print "import local/bounded { Bounds }"
    print "fn wide() -> Bounds { Bounds(Int.min_value(), Int.max_value(), :reject) }"
  }
  $2 == "Rule" { is_table = 1; for (i = 4; i < NF; i++) { operands[i] = $i; sub(" /", ",", operands[i]) } }
  NF == 0 { is_table = 0 }
  is_table && gsub("`", "", $2) {
    for (i = 4; i < NF; i++) print "expect wide().div(" operands[i] ", " $2 ") == " $i
  }
' "$package/README.md" > src/rounding.stet

for file in src/example_*.stet src/rounding.stet; do
  # A file with no tests would pass, so a change to the README's layout mustn't leave one empty.
  if ! grep -q '^ *expect ' "$file"; then
    echo "README.md gave nothing to test for $file" >&2
    exit 1
  fi

  stet test "$file"
done
