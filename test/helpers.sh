# What the scripts here and in slow/ share. This has no #! line, so it isn't run as a test.

# Runs the program, and prints its seconds on the processor, which other work on the machine hardly
# changes. Its list, its messages and its exit code are left in the files listed, noted and code.
seconds_for() {
  (set +e; "$PROGRAM" "$@" > listed 2> noted; echo $? > code; times > used)
  awk -F '[ms ]' 'NR == 2 { print 60 * $1 + $2 + 60 * $4 + $5 }' used
}

# The rest each print a layout.

inglenook_layout() {
  echo "siding Headshunt 4 west of Throat"
  echo "siding Goods 5 east of Throat"
  echo "siding Coal 3 east of Throat"
  echo "siding Cattle 3 east of Throat"
  echo "engine Headshunt"
}

# The most tracks, with the most room.
largest_layout() {
  echo "siding Lead 20 west of J0"
  for n in 0 1 2 3 4 5 6; do
    echo "track Main$n 20 from J$n to J$((n + 1))"
    echo "track Loop$n 20 from J$n to J$((n + 1))"
  done
  echo "siding Neck 20 east of J7"
  echo "engine Lead"
}

# Takes the room of the engine's track, and then that of each siding that it faces.
fan_layout() {
  echo "siding Lead $1 west of J"
  shift
  n=0
  for room in "$@"; do echo "siding S$((n += 1)) $room east of J"; done
  echo "engine Lead"
}
