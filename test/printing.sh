#!/bin/sh
# Prints the pages from a real browser, as README.md tells people to.
set -e

# Prints a file to printed.pdf. It's our own file, and the browser's sandbox won't start for root.
print_file() {
  rm -f printed.pdf
  chromium --headless --no-sandbox --disable-background-networking --user-data-dir=profile \
    --no-pdf-header-footer --print-to-pdf=printed.pdf "$1" > browser.log 2>&1
  test -s printed.pdf
}

echo hello > hello.html
if ! print_file hello.html; then
  echo "there's no Chromium that can print" > "$SKIP_FILE"
  exit 0
fi

# Prints each page's size in millimeters. A PDF gives them in points.
page_sizes() {
  grep -a /MediaBox printed.pdf | awk '{ printf "%.0f %.0f\n", $4 * 25.4 / 72, $5 * 25.4 / 72 }'
}

# Takes a paper's name, width and height.
check() {
  "$PROGRAM" box 6 6 6 --paper "$1" --seed 1
  for page in sheet key; do
    print_file "box-6-6-6-$1-seed1-$page.svg"
    sizes=$(page_sizes)
    echo "the $1 $page prints on pages of:" $sizes
    test "$sizes" = "$2 $3"
  done
}

check a4 210 297
check letter 216 279
check a0 841 1189

# Takes the same, and then the number of children.
check_class() {
  seq "$4" | sed 's/^/Zoë /' > owls.txt
  "$PROGRAM" box 4 4 4 --paper "$1" --seed 1 --class owls.txt > answer.txt
  for pages in sheets keys; do
    print_file "box-4-4-4-$1-seed1-owls-$pages.html"
    sizes=$(page_sizes | uniq -c | awk '{ print $2, $3, $1 }')
    echo "the $1 $pages print with this width, height and count:" $sizes
    test "$sizes" = "$2 $3 $4"
  done
}

check_class a4 210 297 1
check_class a4 210 297 40
check_class letter 216 279 40
check_class tabloid 279 432 2
check_class a3 297 420 2
check_class a2 420 594 2
check_class a1 594 841 2
check_class a0 841 1189 2
