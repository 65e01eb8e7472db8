// vine PAGE --outline FILE --color FILE [--seed N] [--guides]
import cli
import io
import system
import ./drawing
import ./page
import ./picture

// Fills the margins of a page with a vine of branching spirals, and draws it twice as SVG.
data Options {
  page: cli.File,     // the page's size, blocked areas and root, as JSON
  outline: cli.File,  // where to save the picture for tracing
  color: cli.File,    // where to save the picture in color
  seed: Int = 1,      // another number grows another vine
  guides: Bool,       // also draw the blocked areas, in pale blue
}

Options is cli.Cli {
  page as "PAGE", outline as "--outline FILE", color as "--color FILE"
}

data Failure { exit_code: u8, message: Text }

fn run(options: Options) {
  source = io.read(options.page.path()) catch e { fail Failure { exit_code: 2, message: "{e}" } }
  layout = page.read(source) catch e {
    fail Failure { exit_code: 2, message: "in the page file, {e.message}" }
  }

  design = drawing.design(layout, options.seed) catch e {
    fail Failure { exit_code: 1, message: "{e.message}" }
  }

  outline = picture.svg(layout, design, :outline, options.guides)
  color = picture.svg(layout, design, :color, options.guides)
  save_both(options, outline, color) catch io.Error(e) {
    fail Failure { exit_code: 3, message: "{e}" }
  }
}

fn save_both(options: Options, outline: Str, color: Str) {
  page_file = options.page.path()
  outline_file = options.outline.path()
  color_file = options.color.path()
  require_apart(page_file, outline_file, "--outline would overwrite the page file")
  require_apart(page_file, color_file, "--color would overwrite the page file")
  require_apart(outline_file, color_file, same_outputs)
  io.save_or_print(outline_file, add => add(outline))

  // Two names for a new file can be seen to be the same only once it exists.
  require_apart(outline_file, color_file, same_outputs)
  io.save_or_print(color_file, add => add(color))
}

const same_outputs = "--outline and --color name the same file"

fn require_apart(first: Path, second: Path, message: Str) {
  if io.is_same_file(first, second) { fail Failure { exit_code: 2, message } }
}

fn main() -> u8 {
  options = cli.read<Options>("vine") catch e { return cli.report(e) }
  run(options) catch failure {
    return io.report(failure.exit_code, "vine: {system.unquoted_line(failure.message)}")
  }

  0
}
