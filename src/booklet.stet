// Binds SVG pages into one HTML file, which a browser prints in one go.
import markup
import ./layout { Paper }

pub fn bind(paper: Paper, title: Str, pages: [Text]) -> Text {
  head: Html = "<meta charset='utf-8'><title>{title}</title>"

  // A break comes between pages and not after each, which could leave a blank one at the end.
  var file = """
    <!doctype html>
    <html lang='en'>
    <head>
    {head.text()}
    <style>
    @page \{ size: {paper.width}mm {paper.height}mm; margin: 0; }
    body \{ margin: 0; }
    svg \{ display: block; }
    svg + svg \{ break-before: page; }
    </style>
    </head>
    <body>

    """
  for page in pages { file.add(page) }
  file.add("</body>\n</html>\n")
  file
}
