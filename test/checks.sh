# The checks that the scripts share. This file isn't run by itself.

# expect_estimate FILE FORMULA: the run in FILE ended within 1e-8 of an awk formula, which can use pi.
expect_estimate() {
  awk "/^# lowest estimate/ { pi = atan2(0, -1); error = \$4 - ($2); found = 1 }
    END { exit !(found && error < 1e-8 && error > -1e-8) }" "$1" || { tail -3 "$1"; exit 1; }
}

# expect_same_on_one_core FILE ARGUMENTS...: threads share each table, and mustn't change a digit of
# the output. This is skipped where a process can't be kept to one core.
expect_same_on_one_core() {
  expected=$1
  shift
  if taskset -c 0 true 2> /dev/null; then
    taskset -c 0 "$PROGRAM" "$@" > alone
    cmp "$expected" alone
  fi
}
