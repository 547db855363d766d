#!/bin/sh
# Tests the built program, $PROGRAM, with the file "copied" as its clipboard. It runs in an empty
# folder.
set -eu

mkdir fakes
for name in xclip pbpaste; do
  printf '#!/bin/sh\nexec cat "%s/copied"\n' "$PWD" > "fakes/$name"
  chmod +x "fakes/$name"
done
export PATH="$PWD/fakes:$PATH" DISPLAY=:0
unset WAYLAND_DISPLAY

# Types each argument as a command.
run() { printf '%s\n' "$@" | "$PROGRAM" > out 2> err; }

expect_text() {
  grep -qF -- "$2" "$1" || { echo "expected '$2' in $1, but got: $(head "$1")"; exit 1; }
}

printf 'KJFK 121251Z 1  1/2SM BR\nKLAX 121253Z 11/2SM HZ\n' > copied
run 'goto kjfk' flagged
expect_text out '  1 1/2SM        Visibility   1 1/2 statute miles'
expect_text out '! 11/2SM         AMBIGUOUS'
test ! -s err

# The longest text allowed is 20,000 lines of 50 bytes, and every command gets to its last report.
yes 'KJFK 121251Z 27015KT 1 1/2SM +RA 18/19 A2970 RMK ' | head -n 20000 > copied
test "$(wc -c < copied)" -eq 1000000
run list 'show all' 'goto KJFK' flagged
expect_text out 'Read 20,000 reports, with 20,000 flagged groups.'
expect_text out '20000  KJFK'
test "$(grep -c '^Report 20000 of 20000' out)" -eq 3
run 'below 1000 3SM'
test "$(grep -c ' KJFK  121251Z  IFR or worse ' out)" -eq 20000

echo >> copied
run list
expect_text err 'longer than 1,000,000 bytes'
expect_text err 'No reports have been read'

# The most reports, the most groups in one report, and the longest group.
yes 1 | head -n 500000 > copied
run 'show all'
expect_text out 'Report 500000 of 500000'
run list 'below 1000 3SM'
test "$(grep -c ' unknown ' out)" -eq 1000000
yes 1 | head -n 500000 | tr '\n' ' ' > copied
run flagged
test "$(grep -c '^! 1 ' out)" -eq 500000
yes RA | head -n 500000 | tr -d '\n' > copied
run show
expect_text out 'RA is given twice'

# The most visibilities in one observation, with the lowest last.
{ yes 9SM | head -n 249999 | tr '\n' ' '; echo 2SM; } > copied
run 'below 0 3SM'
expect_text out 'Below:'
expect_text out 'IFR or worse   -          2SM'

# The most visibilities in one report's remarks.
{ printf 'KJFK RMK  '; yes 'TWR VIS 2' | head -n 99999 | tr '\n' ' '; } > copied
test "$(wc -c < copied)" -eq 1000000
run show
test "$(grep -c 'from the control tower, 2 statute miles$' out)" -eq 99999

# The most reports on one line, and the most that are each wrapped between their code and time.
yes 'KDEN 071253Z 00000KT' | head -n 47619 | tr '\n' ' ' > copied
run list
expect_text out 'Read 47,619 reports, with 0 flagged groups.'
{ echo 'KJFK RMK KDEN'; yes ' 071253Z 00000KT KDEN' | head -n 45453; } > copied
run list
test "$(grep -c ' KDEN  071253Z ' out)" -eq 45453
