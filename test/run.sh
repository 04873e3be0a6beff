#!/bin/sh
# Tests the output and exit codes of the built program, $PROGRAM. It runs in an empty folder.
set -eu

# Runs a command, saves what it prints in the files out and err, and checks its exit code.
expect_exit() {
  expected_code=$1
  shift
  code=0
  "$@" > out 2> err || code=$?
  if [ "$code" != "$expected_code" ]; then
    echo "$*: expected exit code $expected_code, but got $code: $(cat err)"
    exit 1
  fi
}

expect_text() {
  grep -qF -- "$2" "$1" || { echo "expected '$2' in $1, but got: $(cat "$1")"; exit 1; }
}

cat > article.md <<'END'
Podle [Nováka (2019, s. 15)](#ref-mesta).

- <a id="ref-ves"></a>Novák, Petr (2019). Ves.
- <a id="ref-mesta"></a>Novák, Jan (2019). Města.
END
cat > expected.md <<'END'
Podle [J. Nováka (2019, s. 15)](#ref-mesta).

- <a id="ref-mesta"></a>Novák, Jan (2019). Města.
- <a id="ref-ves"></a>Novák, Petr (2019). Ves.
END
expect_exit 1 "$PROGRAM" --check article.md
expect_exit 0 "$PROGRAM" article.md
expect_text out 'entry ves: never cited'
diff expected.md article.md
expect_exit 0 "$PROGRAM" --check article.md

expect_exit 2 "$PROGRAM" missing
expect_text err 'no such file or folder'

expect_exit 0 "$PROGRAM" --help
expect_text out usage
