#!/bin/sh
# Starts the built server, opens its first screen in Chromium, and saves a picture in tmp/frames.png.
# It fails on a 500, or if the page is blank, or logs or throws an error.
# It's skipped if Chromium doesn't start. To have it fail instead, as in CI, remove --skip-without-chromium.
cd "$(dirname "$0")/.." || exit

# screenshots.mjs kills Chromium and at once removes its profile. On a busy machine Chromium may still
# be writing there, and the removal fails with ENOTEMPTY. So it gets a profile that the next run removes.
if chromium=$(command -v "${CHROME:-chromium}"); then
  rm -rf tmp/play && mkdir -p tmp/play || exit
  export CHROME="$PWD/tmp/play/chromium" PLAY_CHROMIUM="$chromium" PLAY_PROFILE="$PWD/tmp/play/profile"
  cat >"$CHROME" <<'END'
#!/bin/sh
for flag; do
  shift
  case $flag in --user-data-dir=*) flag="--user-data-dir=$PLAY_PROFILE" ;; esac
  set -- "$@" "$flag"
done
exec "$PLAY_CHROMIUM" "$@"
END
  chmod +x "$CHROME" || exit
fi

exec node "$STET_ROOT/web/browser/screenshots.mjs" --skip-without-chromium "$PROGRAM" tmp/frames.png
