// Reads a plot back as a person would, going by the numbers on its axes. It shares no code with the
// drawing, so that a slip there can't move the picture and the test together.

pub data Pixel { x: F64, y: F64 }

// Coordinates are rounded, and so are those of the grid that they're measured against.
pub fn Pixel.is_at(self, other: Pixel) -> Bool { (@x - other.x).hypot(@y - other.y) <= 0.5 }

// `attributes` includes those of the groups around it.
pub data Element { name: Text, attributes: Map<Text, Text>, text: Text }

pub fn Element.get(self, attribute: Str) -> Text { @attributes.get(attribute) else "" }

pub fn Element.number(self, attribute: Str) -> F64 { number_in(@get(attribute)) }

// The corners of a polygon or a polyline, or of a path that's made of straight lines.
pub fn Element.corners(self) -> List<Pixel> {
  var steps = if @name == "path" { @get("d") } else { "M" + @get("points").replace(" ", "L") }
  for command in ["M", "L", "H", "V", "h", "v", "Z"] {
    steps = steps.replace(command, " {command}")
  }

  var corners = List<Pixel>(), at = Pixel { x: 0.0, y: 0.0 }
  for step in steps.words() {
    if step == "Z" { continue }
    numbers = step[1..].split(',').map(number => number_in(number))
    match step[0] {
      'H' => at.x = numbers[0]
      'V' => at.y = numbers[0]
      'h' => at.x += numbers[0]
      'v' => at.y += numbers[0]
      else => at = Pixel { x: numbers[0], y: numbers[1] }
    }

    corners.push(at)
  }

  corners
}

fn number_in(text: Str) -> F64 { text.to_float() else panic("{text} isn't a number") }

fn elements_of(svg: Str) -> List<Element> {
  var elements = List<Element>(), groups: List<Map<Text, Text>> = [Map()]
  for piece in svg.replace("'", "\"").split('<') {
    (tag, some(text)) = piece.cut('>') else continue
    if tag == "/g" { _ = groups.pop() }
    if tag.starts_with("/") { continue }

    name = tag.cut(' ').0
    parts = tag[name.size..].split('"').list()
    var attributes = copy groups[groups.size - 1]
    for i in 1..parts.size by 2 { attributes[parts[i - 1].trim().trim_suffix("=")] = parts[i] }
    if name == "g" { groups.push(attributes) }
    elements.push(Element { name, attributes, text: text.trim() })
  }

  elements
}

// A grid line that has a number beside it.
pub data Mark { value: F64, pixel: F64 }

pub data Scale { lines: List<F64>, marks: List<Mark> }

// Each label, which is given with where it's written, belongs to the grid line that's nearest.
fn Scale.new(take lines: List<F64>, labels: [Mark]) -> Scale {
  marks = labels.map(label => {
    pixel = lines.min_by(line => (line - label.pixel).abs()) else panic("there's no grid")
    expect (pixel - label.pixel).abs() <= 1.0
    Mark { value: label.value, pixel }
  })

  Scale { lines, marks }
}

pub fn Scale.pixel(self, value: F64) -> F64 {
  [first, .., last] = @marks else panic("a scale needs two numbers")
  first.pixel
    + (last.pixel - first.pixel) * (value / first.value).ln() / (last.value / first.value).ln()
}

pub data Picture {
  elements: List<Element>,
  top_left: Pixel,
  bottom_right: Pixel,
  x: Scale,
  y: Scale,
}

pub fn Picture.new(svg: Str) -> Picture {
  elements = elements_of(svg)
  frame =
    elements.first_where(element => element.get("d").ends_with("Z")) else panic("there's no frame")
  [top_left, _, bottom_right, _] = frame.corners() else panic("the frame has four corners")

  var columns = List<F64>(), rows = List<F64>(), below = List<Mark>(), beside = List<Mark>()
  for element in elements {
    if element.name == "path" and element.get("class") == "" and element.corners() is [from, to] {
      if (from.y, to.y) == (top_left.y, bottom_right.y) and from.x == to.x { columns.push(from.x) }
      if (from.x, to.x) == (top_left.x, bottom_right.x)
          and from.y == to.y
          and from.y <= bottom_right.y {
        rows.push(from.y)
      }
    }

    if element.text.to_float() is some(value) {
      // The middle of a digit is 4 pixels above its baseline.
      if element.get("text-anchor") == "end" {
        beside.push(Mark { value, pixel: element.number("y") - 4.0 })
      }

      if element.get("text-anchor") == "middle" {
        below.push(Mark { value, pixel: element.number("x") })
      }
    }
  }

  Picture { elements, top_left, bottom_right, x: Scale(columns, below), y: Scale(rows, beside) }
}

// Where the axes say that this averaging time and deviation are.
pub fn Picture.at(self, tau: F64, deviation: F64) -> Pixel {
  Pixel { x: @x.pixel(tau), y: @y.pixel(deviation) }
}

pub fn Picture.is_in_frame(self, pixel: Pixel) -> Bool {
  @top_left.x <= pixel.x <= @bottom_right.x and @top_left.y <= pixel.y <= @bottom_right.y
}

pub fn Picture.all_of(self, class: Str) -> List<Element> {
  @elements.filter(element => element.get("class") == class)
}

// The only text that says this.
pub fn Picture.text(self, wanted: Str) -> Element {
  [found] = @elements.filter(element => element.name == "text" and element.text == wanted)
    else panic("{wanted} isn't there just once")
  found
}

// What's drawn in the color that the table gives to this sensor's name.
pub fn Picture.drawn_for(self, sensor: Str, class: Str) -> List<Element> {
  color = @text(sensor).get("fill")
  @elements.filter(
    element => element.get("class") == class
      and (element.get("stroke") == color or element.get("fill") == color)
  )
}

// The element that's written `offset` places after this one.
pub fn Picture.beside(self, element: Element, offset: Int) -> Element {
  @elements[(@elements.find(element) else panic("it's from this picture")) + offset]
}

// How far inside a rect the pixel is. That's 0 on its edge, and negative outside it.
pub fn Element.depth_of(self, pixel: Pixel) -> F64 {
  (across, down) = (pixel.x - @number("x"), pixel.y - @number("y"))
  min(min(across, @number("width") - across), min(down, @number("height") - down))
}

// Where the table's column with this heading starts.
pub fn Picture.column(self, heading: Str) -> F64 {
  (@elements.last_where(element => element.text == heading) else panic("it's missing")).number("x")
}

// The lines of text that are in a sensor's row of the table, and start at `x`.
pub fn Picture.cell(self, sensor: Str, x: F64) -> List<Text> {
  y = @text(sensor).number("y")
  @elements
    .filter(element => element.get("x").to_float() == x and y <= element.number("y") <= y + 35.0)
    .map(element => element.text)
}
