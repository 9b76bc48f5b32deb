#!/usr/bin/env bash
# Runs README.md's first example, and its commands for backing up and restoring, as they're shown.
readme=$(dirname "$0")/../README.md

fail() { echo "$*" >&2; exit 1; }

# Prints the first indented block after these words.
block_after() {
  awk -v words="$1" '
    index($0, words) { is_found = 1 }
    is_found && /^    / { print substr($0, 5); is_in_block = 1; next }
    is_in_block { exit }' "$readme"
}

# Runs that block in this shell, with the port that this script was given.
follow() {
  local commands
  commands=$(block_after "$1")
  [ -n "$commands" ] || fail "README.md has no commands after '$1'"
  eval "${commands//9000/$PORT}"
}

back_up() { follow 'To back up'; }
restore() { follow 'To restore'; }

start() {
  "$PROGRAM" --listen "127.0.0.1:$PORT" --data data >said &
  pid=$!
  read -r _ <said || fail "the server didn't start"
}

ask() {
  exec 3<>"/dev/tcp/127.0.0.1/$PORT"
  echo "$1" >&3
  read -r reply <&3
  exec 3>&-
}

expect_reply() {
  ask "$1"
  [ "$reply" = "$2" ] || fail "${1:0:40} got '$reply', and not '$2'"
}

# Runs a command on a disk that takes only the first few KB of each file.
cut_short() {
  local limit
  limit=$(ulimit -S -f)
  ulimit -S -f $((RANDOM % 4))
  "$@" >/dev/null 2>&1
  ulimit -S -f "$limit"
}

mkfifo said
trap 'kill "$pid"; wait' EXIT

start
replies=$(follow 'in another terminal') || exit
[ "$replies" = "$(block_after 'The server replies')" ] || fail "the example printed $replies"

expect_reply 'add r/a 1' 'ok 1'
back_up
start
expect_reply 'add r/a 2' 'ok 2'
back_up
start
expect_reply 'add r/a 3' 'ok 3'
restore
start
expect_reply 'digest r/a' 'digest total 2 nodes 1-1:1 2-2:1'

# Whatever came before, a restore brings back the latest backup that finished. And a restore that
# doesn't finish leaves the folder alone.
expect_reply "add r/large $(seq -s ' ' 3000)" 'ok 3000'
RANDOM=1
steps=(back_up restore 'cut_short back_up' 'cut_short restore')
for round in {0..60}; do
  expect_reply "add r/s$round 1" 'ok 1'
  ask stations
  expected=$reply
  step=${steps[round == 0 ? 0 : RANDOM % 4]}
  echo "round $round: $step"
  case $step in
    back_up) backed_up=$expected ;;
    restore) expected=$backed_up ;;
  esac

  $step
  start
  expect_reply stations "$expected"
done
