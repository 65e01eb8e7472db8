// Reads SVG path data, as a drawing program writes it in a path's `d`, into straight pieces.
import scan { Scanner }
import vectors { vec2 }
import ./plane { Vec }

// One line of points for each subpath. Fails with the place and the reason.
pub fn read(text: Str) -> List<List<Vec>> {
  var scanner = scan.new(text), pen = Pen {}, command: u8 = 0
  while skip_separators(edit scanner) is some(byte) {
    if byte.is_letter() { command = byte }
    if pen.subpaths.is_empty() and command.lower_ascii() != 'm' {
      fail scanner.error("a path has to begin with M")
    }

    if not "mlhvcsqtz".has(command.lower_ascii())
        or (command.lower_ascii() == 'z' and not byte.is_letter()) {
      fail scanner.error("expected one of the commands M, L, H, V, C, S, Q, T and Z")
    }

    if byte.is_letter() { _ = scanner.next() }
    pen.obey(command, edit scanner)

    // More numbers repeat a command, but after a move they draw lines.
    if command == 'M' { command = 'L' } else if command == 'm' { command = 'l' }
  }

  flatten(pen.subpaths.filter(controls => controls.size > 1))
}

// A subpath is a start, and then two control points and an end for each cubic curve.
data Pen {
  subpaths: List<List<Vec>> = [],
  at: Vec = vec2(0.0, 0.0),
  // S and T mirror the last control point, if the curve before them was of their own kind.
  cubic_control: Vec? = none,
  quadratic_control: Vec? = none,
}

fn Pen.obey(edit self, command: u8, edit scanner: Scanner) {
  at = @at
  origin = if command is 'a'..='z' { at } else { vec2(0.0, 0.0) }
  cubic_mirror = at * 2.0 - (@cubic_control.take() else at)
  quadratic_mirror = at * 2.0 - (@quadratic_control.take() else at)
  match command.lower_ascii() {
    'm' => @move_to(origin + pair(edit scanner))
    'l' => @line_to(origin + pair(edit scanner))
    'h' => @line_to(vec2(origin.x + number(edit scanner), at.y))
    'v' => @line_to(vec2(at.x, origin.y + number(edit scanner)))
    'c' | 's' => {
      first = if command is 'c' | 'C' { origin + pair(edit scanner) } else { cubic_mirror }
      second = origin + pair(edit scanner)
      @curve_to(first, second, origin + pair(edit scanner))
      @cubic_control = second
    }
    'q' | 't' => {
      control = if command is 'q' | 'Q' { origin + pair(edit scanner) } else { quadratic_mirror }
      end = origin + pair(edit scanner)
      @curve_to(at.mix(control, 2.0 / 3.0), end.mix(control, 2.0 / 3.0), end)
      @quadratic_control = control
    }
    else => {
      start = @subpaths[@subpaths.size - 1][0]
      if start != at { @line_to(start) }
      @move_to(start)
    }
  }
}

fn Pen.move_to(edit self, start: Vec) {
  @subpaths.push([start])
  @at = start
}

fn Pen.line_to(edit self, end: Vec) {
  @curve_to(@at.mix(end, 1.0 / 3.0), @at.mix(end, 2.0 / 3.0), end)
}

fn Pen.curve_to(edit self, first: Vec, second: Vec, end: Vec) {
  @subpaths[@subpaths.size - 1].extend([first, second, end])
  @at = end
}

const separators = ascii_set(" \t\r\n,")
const digits = ascii_set("0123456789")

fn skip_separators(edit scanner: Scanner) -> u8? {
  scanner.skip_while(separators)
  scanner.peek_byte()
}

fn pair(edit scanner: Scanner) -> Vec {
  x = number(edit scanner)
  vec2(x, number(edit scanner))
}

// Numbers needn't be separated: "1-2.5.5" is three of them.
fn number(edit scanner: Scanner) -> F64 {
  scanner.skip_while(separators)
  start = scanner.offset()
  _ = scanner.eat("-") or scanner.eat("+")
  scanner.skip_while(digits)
  if scanner.eat(".") { scanner.skip_while(digits) }
  if scanner.eat("e") or scanner.eat("E") {
    _ = scanner.eat("-") or scanner.eat("+")
    scanner.skip_while(digits)
  }

  value =
    scanner.text_since(start).to_float() else fail scanner.error_at(start, "expected a number")
  if value.abs() > 1e9 { fail scanner.error_at(start, "this number is too large") }
  value
}

// The pieces stray from the curves by about a thousandth of the path's size.
fn flatten(subpaths: [List<Vec>]) -> List<List<Vec>> {
  subpaths.map(controls => {
    size = controls.map(control => (control - controls[0]).length()).max()
      else panic("a subpath has a start")
    var points: List<Vec> = [controls[0]]
    for i in 3..controls.size by 3 {
      points.append(
        curve_points(controls[i - 3], controls[i - 2], controls[i - 1], controls[i], size / 1000.0)
      )
    }

    points
  })
}

// The points of a cubic curve, after its start.
pub fn curve_points(a: Vec, b: Vec, c: Vec, d: Vec, tolerance: F64) -> List<Vec> {
  bend = max((a - b * 2.0 + c).length(), (b - c * 2.0 + d).length())
  count = (0.75 * bend / tolerance).sqrt().ceil().to_int_clamped(1, 64)
  List.filled_by(count, i => {
    t = F64(i + 1) / F64(count)
    u = 1.0 - t
    a * (u * u * u) + b * (3.0 * u * u * t) + c * (3.0 * u * t * t) + d * (t * t * t)
  })
}
