# What the scripts share. Each of them runs the built program, $PROGRAM, in an empty folder.
# This file has no #! line, so that it isn't run as a test itself.

fail() {
  echo "$1"
  exit 1
}

# Adds up the crossings that are listed beside each final braid in a file of output, and prints two
# totals: Red's and Blue's for a single game, or Home's and Away's for a match.
recount() {
  awk '
    BEGIN { first = "R" }
    /^Round .* Home is / { first = /Home is Red/ ? "R" : "B"; counting = 0 }
    /^The tune ends/ { counting = 1 }
    counting && match($0, /[RB][1-4] over [RB][1-4]/) {
      top = substr($0, RSTART, 1)
      if (top != substr($0, RSTART + 8, 1)) points[top == first] += substr($0, RSTART + 9, 1)
    }
    END { print points[1] + 0, points[0] + 0 }' "$1"
}

# Checks that the single game in a file ends with the verdict that its braid adds up to.
expect_true_verdict() {
  totals=$(recount "$1")
  lead=$((${totals% *} - ${totals#* }))
  if [ $lead -gt 0 ]; then
    verdict="Red wins by $lead."
  elif [ $lead -lt 0 ]; then
    verdict="Blue wins by $((-lead))."
  else
    verdict="It's a draw."
  fi
  [ "$(tail -n 1 "$1")" = "$verdict" ] || fail "$1 should end with: $verdict"
}
