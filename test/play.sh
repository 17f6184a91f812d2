#!/bin/sh
# Starts the built server, opens its first screen in Chromium, and saves a picture in tmp/frames.png.
# It fails on a 500, or if the page is blank, or logs or throws an error.
# It's skipped if Chromium doesn't start. To have it fail instead, as in CI, remove --skip-without-chromium.

# Keep Chromium's profile in the empty folder that this script starts in. The usual one is deleted just after
# Chromium is killed, and on a busy machine its helpers are still writing there, which fails with ENOTEMPTY.
if browser=$(command -v "${CHROME:-${CHROME_PATH:-chromium}}"); then
  export CHROME="$PWD/start-chromium"
  cat > "$CHROME" <<END
#!/bin/sh
for flag; do
  case \$flag in --user-data-dir=*) flag="--user-data-dir=$PWD/profile" ;; esac
  shift; set -- "\$@" "\$flag"
done
exec "$browser" "\$@"
END
  chmod +x "$CHROME"
fi

cd "$(dirname "$0")/.." || exit
exec node "$STET_ROOT/web/browser/screenshots.mjs" --skip-without-chromium "$PROGRAM" tmp/frames.png
