# What the scripts in test/ and slow/ share. Each plays the built game, $PROGRAM, and can be run by
# hand after `stet build`, as in:
#   PROGRAM=tmp/main slow/limits.sh

scratch=$(mktemp -d)
trap 'rm -r "$scratch"' EXIT
out=$scratch/out

# Ends the script, and names the game that was played last.
give_up() { echo "$game$1" >&2; exit 1; }

# play TOWN SIZE WIND_KIND LINE... types the lines, and leaves what's printed in the file $out.
play() {
  town=$1 size=$2 wind_kind=$3
  shift 3
  printf '%s\n' "$@" > "$scratch/in"
  game="town $town ($size, $wind_kind), after $(printf '%.80s; ' "$@")"
  within_300_mb "$PROGRAM" "$town" --size "$size" --wind "$wind_kind" < "$scratch/in" > "$out" ||
    give_up "it was stopped with code $?"
}

if env time -f %M -o "$scratch/peak" true; then
  within_300_mb() {
    env time -f %M -o "$scratch/peak" "$@" || return
    megabytes=$(($(cat "$scratch/peak") * 1024 / 1000000))
    [ "$megabytes" -lt 300 ] || give_up "it took $megabytes MB"
  }
else
  echo 'without GNU time, this checks the answers but not the memory' > "${SKIP_FILE:-/dev/stderr}"
  within_300_mb() { "$@"; }
fi

expect_line() { grep -qxF -- "$1" "$out" || give_up "no line '$1' in: $(tail -n 30 "$out")"; }
expect_text() { grep -qF -- "$1" "$out" || give_up "no '$1' in: $(tail -n 30 "$out")"; }

# waits COUNT prints that many w's.
waits() { head -c "$1" /dev/zero | tr '\0' w; }
