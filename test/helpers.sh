# What the scripts share. Each begins by reading this file, which has no #! so that it isn't run.
# A script starts in an empty folder, and $PROGRAM is the built program.
set -eu

# A script goes on after a failure, and reports them all as it ends. They're kept in a file, so that
# a subshell or a background job can add one too.
: > failures
trap 'cat failures; [ ! -s failures ] || exit 1' EXIT
fail() { echo "$*" >> failures; }

# The scripts run side by side, so one with time to spare gives way to those with a time limit.
give_way() { renice -n 19 -p $$ > /dev/null 2>&1 || true; }

usual_sizes='1x1 1x2 1x3 1x4 1x6 1x8 2x2 2x3 2x4 2x6 2x8'

# Prints a model. Takes the layers, rows and columns, and an awk expression that gives R, W or none
# for each place. It may use z, y and x, which count from 0, or dz, dy and dx, from the center.
draw() {
  awk -v layers="$1" -v rows="$2" -v columns="$3" 'BEGIN {
    print "R = red\nW = white"; R = "R"; W = "W"; none = "."
    for (z = 0; z < layers; z++) {
      print "---"
      for (y = 0; y < rows; y++) {
        row = ""
        for (x = 0; x < columns; x++) {
          dz = z - (layers - 1) / 2; dy = y - (rows - 1) / 2; dx = x - (columns - 1) / 2
          row = row ('"$4"')
        }
        print row
      }
    }
  }'
}

# Takes the layers, rows and columns.
draw_block() { draw "$1" "$2" "$3" R; }

# Takes the diameter, and an expression for the color.
draw_ball() { draw "$1" "$1" "$1" "dz^2 + dy^2 + dx^2 > ($1 / 2)^2 ? none : ($2)"; }

# Prints a shop's lines. Takes the count of each, the color, the cents that a brick costs besides 2
# for each stud, and the sizes.
price_list() {
  for size in $4; do
    echo "$1 $size $2 @ $(money $(($3 + 2 * ${size%x*} * ${size#*x})))"
  done
}

money() { printf '%d.%02d' $(($1 / 100)) $(($1 % 100)); }

# Takes a plan's file, and prints its total in cents.
cents_paid() { awk '/^Bricks to buy/ { sub(/\./, "", $6); print $6 + 0 }' "$1"; }
