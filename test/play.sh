#!/bin/sh
# Starts the built server, opens its first screen in Chromium, and saves a picture in tmp/frames.png.
# It fails on a 500, or if the page is blank, or logs or throws an error.
# It's skipped if Chromium doesn't start. To have it fail instead, as in CI, remove --skip-without-chromium.
cd "$(dirname "$0")/.." || exit

# Chromium is killed at the end, and its profile is removed. A network service in a process of its own
# would outlive it, and save a file in the profile meanwhile. So have the browser's own process run that.
if REAL_CHROME=${CHROME:-$(command -v chromium || command -v chromium-browser || command -v google-chrome)}; then
    export REAL_CHROME CHROME="$PWD/tmp/play-chromium"
    mkdir -p tmp &&
        printf '%s\n' '#!/bin/sh' 'exec "$REAL_CHROME" --enable-features=NetworkServiceInProcess2 "$@"' >"$CHROME" &&
        chmod +x "$CHROME" || exit
fi

exec node "$STET_ROOT/web/browser/screenshots.mjs" --skip-without-chromium "$PROGRAM" tmp/frames.png
