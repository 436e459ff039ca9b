#!/bin/sh
# Prints the pages from a real browser, as README.md tells people to.
set -e

# Prints a file to printed.pdf. It's our own file, and the browser's sandbox won't start for root.
print_file() {
  rm -f printed.pdf
  chromium --headless --no-sandbox --disable-background-networking --user-data-dir=profile \
    --no-pdf-header-footer --print-to-pdf=printed.pdf "$1" > browser.log 2>&1
  test -s printed.pdf
}

echo hello > hello.html
if ! print_file hello.html; then
  echo "there's no Chromium that can print" > "$SKIP_FILE"
  exit 0
fi

"$PROGRAM" box 6 6 6 --seed 1
print_file box-6-6-6-a4-seed1-sheet.svg
pages=$(grep -a -c /MediaBox printed.pdf)
echo "the sheet takes $pages pages"
test "$pages" = 1
