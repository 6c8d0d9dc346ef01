#!/bin/sh
# Starts the built server, opens its first screen in Chromium, and saves a picture in tmp/frames.png.
# It fails on a 500, or if the page is blank, or logs or throws an error.
# It's skipped if Chromium doesn't start. To have it fail instead, as in CI, remove --skip-without-chromium.
cd "$(dirname "$0")/.." || exit
mkdir -p tmp

# Chromium may still be writing to its temporary profile as that's being deleted. If that was a run's
# only failure, the whole check is run again. It still takes a clean run to pass.
for _ in 1 2 3 4 5 6; do
  node "$STET_ROOT/web/browser/screenshots.mjs" --skip-without-chromium "$PROGRAM" tmp/frames.png >tmp/play.log 2>&1
  status=$?
  cat tmp/play.log
  grep -q 'FAILED: .* ENOTEMPTY: .*/browser-' tmp/play.log || break
  [ "$(grep -c FAILED tmp/play.log)" = 1 ] || break
done
exit $status
