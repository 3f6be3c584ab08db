#!/bin/sh
# Starts the built server, opens its first screen in Chromium, and saves a picture in tmp/frames.png.
# It fails on a 500, or if the page is blank, or logs or throws an error.
# It's skipped if Chromium doesn't start. To have it fail instead, as in CI, remove --skip-without-chromium.

# Chromium's profile is deleted as soon as it ends, which fails on a busy machine if its helpers are
# still writing there. So this starts it with a profile in this script's own folder instead.
cat > start_chromium <<'END'
#!/bin/sh
for flag; do
  shift
  case $flag in --user-data-dir=*) flag="--user-data-dir=${0%/*}/browser" ;; esac
  set -- "$@" "$flag"
done
exec "$REAL_CHROME" "$@"
END
chmod +x start_chromium
for name in "$CHROME" "$CHROME_PATH" chromium chromium-browser google-chrome; do
  REAL_CHROME=$(command -v "$name") || continue
  export REAL_CHROME CHROME="$PWD/start_chromium"
  break
done

cd "$(dirname "$0")/.." || exit
exec node "$STET_ROOT/web/browser/screenshots.mjs" --skip-without-chromium "$PROGRAM" tmp/frames.png
