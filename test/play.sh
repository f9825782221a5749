#!/bin/sh
# Starts the built server, opens its first screen in Chromium, and saves a picture in tmp/frames.png.
# It fails on a 500, or if the page is blank, or logs or throws an error.
# It's skipped if Chromium doesn't start. To have it fail instead, as in CI, remove --skip-without-chromium.
cd "$(dirname "$0")/.." || exit

# screenshots.mjs removes Chromium's profile while Chromium's helper processes are still writing to it,
# which fails on a busy machine. So start Chromium with another profile, under the TMPDIR that stet removes.
REAL_CHROME=${CHROME:-$(command -v chromium || command -v chromium-browser || command -v google-chrome)}
if [ -n "$REAL_CHROME" ]; then
  folder=$(mktemp -d) || exit
  export REAL_CHROME CHROME="$folder/chromium"
  cat > "$CHROME" <<'END'
#!/bin/sh
for argument do
  shift
  case $argument in --user-data-dir=*) argument=--user-data-dir=${0%/*}/profile ;; esac
  set -- "$@" "$argument"
done
exec "$REAL_CHROME" "$@"
END
  chmod +x "$CHROME" || exit
fi

exec node "$STET_ROOT/web/browser/screenshots.mjs" --skip-without-chromium "$PROGRAM" tmp/frames.png
