// Writes a drawing as SVG. It prints at the page's true size, and holds only plain paths.
import markup
import ./drawing { Drawing }
import ./page { Page }
import ./plane { Vec }
import ./shape { Figure }

pub table Style | pen: Str {
  outline       | "#000"
  color         | "#33281c"
}

// An outline's shapes are filled with white, to hide the lines that pass behind them.
fn Style.fill(self, color: Str) -> Text {
  if self is :outline { "#fff" } else { color }
}

pub fn svg(page: Page, drawing: Drawing, style: Style, shows_guides: Bool) -> Text uses nothing {
  width = "{page.width}"
  height = "{page.height}"
  paper: Html = if style is :color and page.paper_color is some(color) {
    "<rect id='paper' width='{width}' height='{height}' fill='{color}'/>\n"
  } else {
    ""
  }

  guides: Html = if shows_guides { guides_of(page) } else { "" }

  // All the stems are outlined first and filled afterward, so that no line runs across a fork.
  stems = (drawing.stems + drawing.stalks).map(outline => polygon(outline.map(plane.from_point)))
  picture: Html = """
    <svg xmlns='http://www.w3.org/2000/svg' width='{width}mm' height='{height}mm' viewBox='0 0 {width} {height}' stroke-linejoin='round' stroke-linecap='round'>
    {paper}{guides}<g id='stem-outlines' fill='none' stroke='{style.pen}' stroke-width='{number(2.0 * page.pen())}'>
    {stems}</g>
    <g id='stems' fill='{style.fill(page.stem_color)}'>
    {stems}</g>
    {layer("leaves", drawing.leaves, page, style)}{layer("flowers", drawing.flowers, page, style)}</svg>

    """
  picture.xml()
}

fn layer(name: Literal, figures: [Figure], page: Page, style: Style) -> Html {
  var paths = List<Html>()
  for figure in figures {
    paths.push(
      "<path d='{path_through(figure.shape.outline)}Z' fill='{style.fill(figure.color)}'/>\n"
    )
    for vein in figure.shape.veins {
      paths.push(
        "<path d='{path_through(vein)}' fill='none' stroke-width='{number(0.6 * page.pen())}'/>\n"
      )
    }
  }

  "<g id='{name}' stroke='{style.pen}' stroke-width='{number(page.pen())}'>\n{paths}</g>\n"
}

// The blocked areas in pale blue, for lining the tracing up with the writing.
fn guides_of(page: Page) -> Html {
  blocks = page.block_outlines().map(outline => polygon(outline))
  "<g id='guides' fill='none' stroke='#8fbfe0' stroke-width='{number(page.default_pen())}'>\n{blocks}</g>\n"
}

fn polygon(outline: [Vec]) -> Html { "<path d='{path_through(outline)}Z'/>\n" }

fn path_through(points: [Vec]) -> Text { "M" + points.map(pair).join(" ") }

fn pair(point: Vec) -> Text { "{number(point.x)},{number(point.y)}" }

fn number(millimeters: F64) -> Text { millimeters.to_fixed(3) }
