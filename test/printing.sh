#!/bin/sh
# Prints the pages from a real browser, as README.md tells people to.
set -e

# Prints a file to printed.pdf. It's our own file, and the browser's sandbox won't start for root.
print_file() {
  rm -f printed.pdf
  chromium --headless --no-sandbox --disable-background-networking --user-data-dir=profile \
    --no-pdf-header-footer --print-to-pdf=printed.pdf "$1" > browser.log 2>&1
  test -s printed.pdf
}

echo hello > hello.html
if ! print_file hello.html; then
  echo "there's no Chromium that can print" > "$SKIP_FILE"
  exit 0
fi

# Takes a paper's name, width and height. A PDF gives each page's size in points.
check() {
  "$PROGRAM" box 6 6 6 --paper "$1" --seed 1
  for page in sheet key; do
    print_file "box-6-6-6-$1-seed1-$page.svg"
    sizes=$(grep -a /MediaBox printed.pdf | awk '{ printf "%.0f %.0f\n", $4 * 25.4 / 72, $5 * 25.4 / 72 }')
    echo "the $1 $page prints on pages of:" $sizes
    test "$sizes" = "$2 $3"
  done
}

check a4 210 297
check letter 216 279
check a0 841 1189
