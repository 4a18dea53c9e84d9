# README.md's examples and their answers, for the scripts that run them. Source this from the
# package's top.

readme=$(pwd)/README.md
example_count=$(grep -c '^```stet$' "$readme")

# Prints the nth example, counting from 1.
example() {
  awk -v wanted="$1" '/^```$/ { inside = 0 } inside && n == wanted; /^```stet$/ { inside = 1; n++ }' \
    "$readme"
}

# Runs a program that was built from the nth example, and fails unless it prints the right answer.
check_example() {
  "$2" > "$2.printed"
  case $1 in
    1) test "$(grep -c 'bits corrected$' "$2.printed")" -eq 10 ;;
    2) test "$(grep -c '^block ' "$2.printed")" -eq 9
       test "$(sed -n '10,$p' "$2.printed")" = 'the end, after 263200 bytes' ;;
    3) test "$(grep -c '^block .*: 640 bytes$' "$2.printed")" -eq 44
       test "$(sed -n '45,$p' "$2.printed")" = '7 more reports' ;;
    *) echo "example $1 has no answer here" >&2; return 1 ;;
  esac
}

# So a change to how they're marked can't leave the scripts with nothing to run.
test "$example_count" -ge 3
