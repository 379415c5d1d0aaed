#!/bin/bash
# Runs README.md's first example, with the program that's already built and on a free port.
set -e
export TMPDIR=$PWD
cd "$(dirname "$0")/.."
example=$(
  sed -n '/^```bash$/,/^```$/p' README.md |
    sed -e 1d -e '/^```$/,$d' -e '/^stet build$/d' -e 's|tmp/main|"$PROGRAM"|' -e "s/556[89]/$PORT/g"
)
timeout 30 bash -c "$example" >"$TMPDIR/output"
diff - "$TMPDIR/output" <<END
listening on 127.0.0.1:$PORT, with sACN on 127.0.0.1:$PORT
marked 1
holding 1
ready 1
END
