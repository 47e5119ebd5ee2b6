#!/bin/sh
# Runs sketches that are far larger than anyone would type through the built program, $PROGRAM.
set -eu

# Prints the first argument as many times as the second says, with no newline.
repeat() { awk -v text="$1" -v count="$2" 'BEGIN { while (count-- > 0) printf "%s", text }'; }

expect_line() {
  grep -qE -- "$1" out || { echo "expected a line like '$1' in: $(tail -n 12 out)"; exit 1; }
}

# 1,999 loads P at spacing a on a span of n = 2,000 spacings peak at P a n² / 8.
{
  echo "        $(repeat '3 kN    ' 1999)"
  echo "        $(repeat 'v       ' 1999)"
  echo "=$(repeat '========' 2000)"
  echo "^$(repeat ' ' 15999)o"
  echo "|$(repeat '-1.1 m-|' 2000)"
} > points
"$PROGRAM" points > out
expect_line 'roller +at 2200 m +2998.5 kN up'
expect_line 'sagging moment +1650000 kN·m +at 1100 m'

# The same, with one arrow that 1,999 extension lines cross, and a length over each of its parts.
{
  head -n 4 points
  echo "|$(repeat ' 1.1 m |' 2000)"
  echo "|<$(repeat '------|-' 1999)----->|"
} > crossed
"$PROGRAM" crossed > out
expect_line 'sagging moment +1650000 kN·m +at 1100 m'

# The same, with a space between each head and its tick.
{
  head -n 4 points
  echo "|$(repeat ' 1.1 m |' 2000)"
  echo "|$(repeat ' <---> |' 2000)"
} > spaced
"$PROGRAM" spaced > out
expect_line 'sagging moment +1650000 kN·m +at 1100 m'

# The same, with 1,000 plain lines as well, and an extension line beside each one's length.
{
  head -n 5 points
  echo "|$(repeat '       | 2.2 m |' 1000)"
  echo "|$(repeat '---------------|' 1000)"
} > plain
"$PROGRAM" plain > out
expect_line 'sagging moment +1650000 kN·m +at 1100 m'

# The same, on a row with no ticks, where each arrow's tail ends at the head before it.
{
  head -n 4 points
  echo "<$(repeat '-1.1 m->' 2000)"
} > tails
"$PROGRAM" tails > out
expect_line 'sagging moment +1650000 kN·m +at 1100 m'

# The same, with each length over its line, on a row that has only ground.
{
  head -n 4 points
  echo "-$(repeat '  1.1 m ' 2000)"
  echo "|$(repeat '<----->|' 2000)"
} > loose
"$PROGRAM" loose > out
expect_line 'sagging moment +1650000 kN·m +at 1100 m'

# The same, on ground, with the chain of lengths two lines from 2,000 arrows that have none.
{
  head -n 4 points
  repeat - 16002
  echo
  echo "|$(repeat ' 1.1 m |' 2000)"
  echo
  echo "|$(repeat '<----->|' 2000)"
} > blank
"$PROGRAM" blank > out
expect_line 'sagging moment +1650000 kN·m +at 1100 m'

# The same, with only the span written and every other load a column off, until it's snapped.
{
  head -n 1 points
  echo "        $(repeat 'v        v      ' 999)v"
  sed -n 3,4p points
  echo "|2200 m$(repeat - 15993)|"
} > by_eye
"$PROGRAM" --snap 1.1m by_eye > out
expect_line '3 kN +at 2197.8 m\* '
expect_line 'sagging moment +1650000 kN·m +at 1100 m'

# The same, with the first load traveling. It leaves a gap, and adds P L / 4 at the middle.
{
  echo "      W $(repeat '3 kN    ' 1999)"
  tail -n 4 points
} > one_travels
"$PROGRAM" --travel W one_travels > out
expect_line 'sagging moment +1651648.35 kN·m +at 1100 m +W at 1100 m'

# A cabin of 199 such loads on 200 spacings peaks at P a n² / 8 too, with its middle one at midspan.
{
  echo "        $(repeat 'W 3 kN  ' 199)"
  echo "        $(repeat 'v       ' 199)"
  echo "=$(repeat '========' 200)"
  echo "^$(repeat ' ' 1599)o"
  echo "|$(repeat '-1.1 m-|' 200)"
} > all_travel
"$PROGRAM" --travel W all_travel > out
expect_line 'travels 217.8 m ahead'
expect_line 'sagging moment +16500 kN·m +at 110 m +W at 1.1 m'

# 999 stacked loads of a third each, over a length that doesn't fit in 64 bits, peak at w L² / 8.
{
  repeat "1/3 kN/m\n$(repeat v 41)\n" 999
  echo "$(repeat = 41)"
  echo "^$(repeat ' ' 39)o"
  echo "|------ 200000000000000000000 m --------|"
} > stacked
"$PROGRAM" stacked > out
expect_line 'sagging moment +16650{39} kN·m +at 10{20} m'
