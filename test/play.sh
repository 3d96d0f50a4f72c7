#!/bin/sh
# Starts the built server, opens its first screen in Chromium, and saves a picture in tmp/frames.png.
# It fails on a 500, or if the page is blank, or logs or throws an error.
# It's skipped if Chromium doesn't start. To have it fail instead, as in CI, remove --skip-without-chromium.
cd "$(dirname "$0")/.." || exit

# Stet's script kills Chromium and deletes its profile at once, which fails if one of Chromium's
# helper processes is still writing there. So Chromium gets another profile, which outlasts them.
for name in "$CHROME" "$CHROME_PATH" chromium chromium-browser google-chrome; do
  [ -n "$name" ] && chromium=$(command -v "$name") || continue
  folder=$(mktemp -d) || exit
  trap 'sleep 1; rm -rf "$folder"' EXIT
  cat > "$folder/chromium" <<END
#!/bin/sh
for flag; do
  shift
  case \$flag in --user-data-dir=*) flag="--user-data-dir=$folder/profile" ;; esac
  set -- "\$@" "\$flag"
done
exec "$chromium" "\$@"
END
  chmod +x "$folder/chromium"
  export CHROME="$folder/chromium" CHROME_PATH="$folder/chromium"
  break
done

node "$STET_ROOT/web/browser/screenshots.mjs" --skip-without-chromium "$PROGRAM" tmp/frames.png
