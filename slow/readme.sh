#!/bin/sh
# Releases README.md's examples in a program of their own. A caller's release proves this package's
# preconditions again, without its saved proofs, so it can fail where `stet prove` here passes.
# It takes over a minute, so the gate leaves it out. Run it from the project's top.
set -eu
package=$PWD
scratch=$(mktemp -d)
trap 'rm -rf "$scratch"' EXIT
cd "$scratch"

stet new caller tool empty
cd caller
rm -f src/*.tests
stet add "$package" local/attribution

# The first example is a whole program. The others are a custom rule, a reply code and a refund for
# it to use.
awk '
  /^```/ { is_code = ($0 == "```stet"); print ""; next }
  is_code && /^  for credit in/ {
    print "  Console.print(\"{history.totals(:custom(score(_, [1, 1, 5]))).by_kind[\"call\"]}\")"
    print "  print_reply(events, policy)"
    print "  print_refund(history)"
  }
  is_code { print }
' "$package/README.md" > src/main.stet
stet check --fix
stet release

out/main > printed
printf '%s\n' 5000 '[1]' 7000 'letter 100' 'letter 200' 'call 400' '0 400 -400' '[0, -700]' \
  'letter 1000' 'letter 2000' 'call 4000' 4667 '[0, 7000]' | diff - printed
