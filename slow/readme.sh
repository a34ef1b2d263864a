#!/bin/sh
# Releases README.md's examples in a program of their own. A caller's release proves this package's
# preconditions again, without its saved proofs, so it can fail where `stet prove` here passes.
# It can take over a minute, so the gate leaves it out. Run it from the project's top.
set -eu
package=$PWD
scratch=$(mktemp -d)
trap 'rm -rf "$scratch"' EXIT
cd "$scratch"

stet new caller tool empty
cd caller
rm -f src/*.tests
stet add "$package" local/attribution

# Prints README.md's first block in the given language.
first_block() {
  awk -v fence="\`\`\`$1" '
    is_inside && /^```/ { exit }
    is_inside { print }
    $0 == fence { is_inside = 1 }
  ' "$package/README.md"
}

# The first example is a whole program, which has to run as it's shown.
first_block stet > src/main.stet
first_block text > shown
stet run > printed
diff shown printed

# The others are a custom rule, a reply code and a refund for it to use.
awk '
  /^```/ { is_code = ($0 == "```stet"); print ""; next }
  is_code && /^  for credit in/ {
    print "  Console.print(\"{history.totals(:custom(score(_, [1, 1, 5]))).by_kind[\"call\"]}\")"
    print "  print_reply(events, policy)"
    print "  print_refund(history)"
  }
  is_code { print }
' "$package/README.md" > src/main.stet
stet check --fix
stet release

out/main > printed
printf '%s\n' 5000 '[1]' 7000 'letter 100' 'letter 200' 'call 400' '0 400 -400' '[0, -700]' |
  cat - shown | diff - printed
