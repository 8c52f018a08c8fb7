#!/bin/sh
# Starts the built server, opens its first screen in Chromium, and saves a picture in tmp/frames.png.
# It fails on a 500, or if the page is blank, or logs or throws an error.
# It also fails if Chromium doesn't start, so that a slip below can't skip it.
cd "$(dirname "$0")/.." || exit

# screenshots.mjs kills Chromium's main process, and at once removes the profile that it gave it.
# On a busy machine, Chromium's helpers are still writing there, and that fails with ENOTEMPTY.
# So give Chromium another profile in TMPDIR, which stet test removes.
BROWSER_PROGRAM=${CHROME:-${CHROME_PATH:-$(command -v chromium || command -v google-chrome)}}
BROWSER_FOLDER=$(mktemp -d) || exit
cat > "$BROWSER_FOLDER/chromium" << 'END'
#!/bin/sh
for flag; do
    shift
    case $flag in --user-data-dir=*) flag=--user-data-dir=$BROWSER_FOLDER/profile ;; esac
    set -- "$@" "$flag"
done
exec "$BROWSER_PROGRAM" "$@"
END
chmod +x "$BROWSER_FOLDER/chromium"
export BROWSER_PROGRAM BROWSER_FOLDER CHROME="$BROWSER_FOLDER/chromium"
unset CHROME_PATH

exec node "$STET_ROOT/web/browser/screenshots.mjs" "$PROGRAM" tmp/frames.png
