// An A4 page for a pen plotter, and its SVG.
import markup
import ./art { Art, trim_tolerance }
import ./geometry { Point, Polygon }
import ./race { Round }

pub const page_width = 210
pub const page_height = 297

// The bare paper that's left on each side of a cutting line.
pub const cut_clearance = 1.0

// The pens that decorate. Cutting lines have a red pen of their own.
pub table Pen | color: Str | width: Str {
  black       | "#1a1a1a"  | "0.35"
  blue        | "#2b6cb0"  | "0.25"
  orange      | "#e07b00"  | "0.35"
}

// Which sheet it is. The subject is a word such as "walls", and only the two sheets of a race in a
// match have a round.
pub data Name { seed: Int, subject: Text, round: Round? = none }

pub fn Name.file(self) -> Text {
  prefix = if @round is some(number) { "round-{number}-" } else { "" }
  "{@seed}-{prefix}{@subject}.svg"
}

pub fn Name.heading(self) -> Text { "No. {@seed} - {@round_and_subject()}" }

fn Name.title(self) -> Text { "It Went Up Somehow, no. {@seed}: {@round_and_subject()}" }

fn Name.round_and_subject(self) -> Text {
  if @round is some(number) { "round {number} - the {@subject}" } else { "the {@subject}" }
}

data Layer { pen: Pen, art: Art }

// The layers are private so that all decoration goes through `draw`, which keeps it off the cuts.
pub type Sheet { pub readonly name: Name, cuts: List<Polygon>, layers: List<Layer> }

pub fn Sheet.new(name: Name, cuts: [Polygon] = []) -> Sheet {
  Sheet { name, cuts: copy cuts, layers: Pen.all.map(pen => Layer { pen, art: Art {} }) }
}

// Adds decoration, except where it would come near a cutting line.
pub fn Sheet.draw(edit self, pen: Pen, take art: Art) {
  for cut in @cuts {
    art = art.trimmed(p => cut.distance_to_edge(p) - cut_clearance - trim_tolerance)
  }

  @layers[Int(pen)].art.add(art)
}

// Each pen has an Inkscape layer, which is what plotter software picks pens by. The cuts come last,
// so that a blade only frees a piece once it has been drawn on.
pub fn Sheet.svg(self) -> Text uses markup.attribute_text {
  var groups = List<Html>()
  for layer in @layers {
    if layer.art.strokes.is_empty() { continue }
    paths = layer.art.strokes.map(stroke => path(steps(stroke)))
    label = "{Int(layer.pen) + 1} decoration, {layer.pen.name}"
    groups.push(
      group("decoration-{layer.pen.name}", label, layer.pen.color, layer.pen.width, paths)
    )
  }

  if not @cuts.is_empty() {
    paths = @cuts.map(cut => path("{steps(cut.corners)}Z"))
    groups.push(group("cut", "{Pen.all.size + 1} cut, red", "#d11a1a", "0.35", paths))
  }

  document: Html = """
    <svg xmlns="http://www.w3.org/2000/svg" xmlns:inkscape="http://www.inkscape.org/namespaces/inkscape" width="{page_width}mm" height="{page_height}mm" viewBox="0 0 {page_width} {page_height}">
    <title>{@name.title()}</title>
    {groups}</svg>

    """
  document.xml()
}

fn group(id: Str, label: Str, color: Str, width: Str, paths: List<Html>) -> Html {
  """
    <g id="{id}" inkscape:groupmode="layer" inkscape:label="{markup.attribute_text(label)}" fill="none" stroke="{color}" stroke-width="{width}" stroke-linecap="round" stroke-linejoin="round">
    {paths}</g>

    """
}

fn path(commands: Str) -> Html { "<path d=\"{commands}\"/>\n" }

fn steps(points: [Point]) -> Text {
  "M" + points.map(p => "{p.x.to_fixed(2)} {p.y.to_fixed(2)}").join("L")
}
