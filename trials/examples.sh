# README.md's examples and their answers, for the scripts that run them. Source this from the
# package's top.

readme=$(pwd)/README.md
example_count=$(grep -c '^```stet$' "$readme")

# Prints the nth block of this kind, counting from 1.
fenced() {
  awk -v fence="\`\`\`$1" -v wanted="$2" \
    '/^```$/ { inside = 0 } inside && n == wanted; $0 == fence { inside = 1; n++ }' "$readme"
}

example() { fenced stet "$1"; }

# Runs a program that was built from the nth example, and fails unless it prints the right answer.
check_example() {
  "$2" > "$2.printed"
  case $1 in
    1) fenced text 1 | diff - "$2.printed" ;;
    2) test "$(grep -c '^block .*: 640 bytes$' "$2.printed")" -eq 44
       test "$(sed -n '45,$p' "$2.printed")" = '7 more reports' ;;
    3) test "$(grep -c 'bits corrected$' "$2.printed")" -eq 10 ;;
    *) echo "example $1 has no answer here" >&2; return 1 ;;
  esac
}

# So a change to how they're marked can't leave the scripts with nothing to run.
test "$example_count" -ge 3
