# Shared by the scripts, which try the built program, $PROGRAM, on a real disk in an empty folder.

watcher=
last_check=

# A check under `set -e` fails in silence, so this says how far the script got.
finish() {
  outcome=$?
  if [ -n "$watcher" ]; then kill -KILL "$watcher" 2> /dev/null || true; fi
  if [ "$outcome" != 0 ]; then
    echo "failed at or after: ${last_check:-the start}"
    tail -v -n 5 log out errors 2> /dev/null || true
  fi
}
trap finish EXIT

start_watcher() {
  last_check="start_watcher $*"
  : > log
  "$PROGRAM" watch photos --settle 1s --keep-free 0 "$@" 2>> log &
  watcher=$!
  eventually grep -q '^watching photos' log
}

stop_watcher() {
  last_check=stop_watcher
  kill "$watcher"
  wait "$watcher"
  watcher=
}

# The seconds since the machine started. Unlike the date, they don't jump when the clock is set.
seconds() { cut -d . -f 1 /proc/uptime; }

# Repeats a command until it succeeds, for up to a minute.
eventually() {
  deadline=$(($(seconds) + 60))
  until "$@"; do
    if [ "$(seconds)" -gt "$deadline" ]; then
      echo "never became true: $*"
      exit 1
    fi
    sleep 0.1
  done
}

# prints TEXT ARGUMENT...: whether the program prints that text. Its output is left in the file out.
prints() {
  last_check="prints $*"
  text=$1
  shift
  "$PROGRAM" "$@" > out && grep -qF -- "$text" out
}
