# Shared by the scripts, which try the built program, $PROGRAM, on a real disk in an empty folder.

start_watcher() {
  : > log
  "$PROGRAM" watch photos --settle 1s --keep-free 0 "$@" 2>> log &
  watcher=$!
  trap 'kill -KILL "$watcher" 2> /dev/null || true' EXIT
  eventually grep -q '^watching photos' log
}

stop_watcher() {
  kill "$watcher"
  wait "$watcher"
  trap - EXIT
}

# The seconds since the machine started. Unlike the date, they don't jump when the clock is set.
seconds() { cut -d . -f 1 /proc/uptime; }

# Repeats a command until it succeeds, for up to a minute.
eventually() {
  deadline=$(($(seconds) + 60))
  until "$@"; do
    if [ "$(seconds)" -gt "$deadline" ]; then
      echo "never became true: $*"
      tail log out
      exit 1
    fi
    sleep 0.1
  done
}

# prints TEXT ARGUMENT...: whether the program prints that text. Its output is left in the file out.
prints() {
  text=$1
  shift
  "$PROGRAM" "$@" > out && grep -qF -- "$text" out
}
