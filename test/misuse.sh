#!/bin/sh
# The claims cover the package's own calls. This checks that a caller can't go around them, to
# change an error or to print its private fields. A missing `readonly` would pass every proof.
set -eu

mkdir -p tmp
program=tmp/misuse.stet
trap 'rm -f "$program"' EXIT

# Checks a caller that runs this line on an error.
check_caller() {
  cat > "$program" <<END
import errortable { Error }
import json

fn main() {
  var error = Error("vendor").with_private("host", "db7")
  error = error.as_opaque()
  $1
  Console.print(json.encode(error.kind))
}
END
  stet check "$program" 2>&1
}

expect_refusal() {
  if output=$(check_caller "$2") || ! echo "$output" | grep -q "error: $1:"; then
    printf '%s\n' "expected $1 for: $2" "$output"
    exit 1
  fi
}

check_caller 'error = error.with_public("file", "cat.png")'
expect_refusal private-field 'error.kind = "timeout"'
expect_refusal private-field 'error.code = none'
expect_refusal private-field 'error.is_opaque = false'
expect_refusal private-field 'error.requested_wait_ms = none'
expect_refusal private-field 'error.causes.clear()'
expect_refusal private-field 'error.public_fields["host"] = "db7"'
expect_refusal private-field 'Console.print("{error.private_fields}")'
expect_refusal not-printable 'Console.print("{error}")'
expect_refusal unmet-trait 'Console.print(json.encode(error))'
