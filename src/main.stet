// vine PAGE --outline FILE --color FILE [--seed N] [--guides]
import cli
import file_changes { Writer }
import file_details
import io
import system
import ./drawing
import ./page
import ./picture

// Fills the margins of a page with a vine of branching spirals, and draws it twice as SVG.
data Options {
  page: cli.File,     // the page's size, blocked areas and root, as JSON
  outline: cli.File,  // where to save the picture for tracing
  color: cli.File,    // where to save the picture in color
  seed: Int = 1,      // another number grows another vine
  guides: Bool,       // also draw the blocked areas, in pale blue
}

Options is cli.Cli {
  page as "PAGE", outline as "--outline FILE", color as "--color FILE"
}

data Failure { exit_code: u8, message: Text }

// Files are written in just two ways, and neither writes one that's the page file under any name.
claim never uses files except [
  io.read,
  io.is_same_file,
  save,
  file_changes.save_by_writer,
  Writer.add,
  Writer.sync,
  remove_new_file,
]

claim before save(file, _) { is_not_page_file(file) }
claim before file_changes.save_by_writer(file, _, _) { is_not_page_file(file) }

// A file is removed only if saving it made two names meet that were apart, so it wasn't there
// before.
claim before remove_new_file(file) {
  is_not_page_file(file)
    and save(file, _) returned _
    and any io.is_same_file(first, second) returned true {
      identical(first, file) and io.is_same_file(first, second) returned false
    }
}

spec fn is_not_page_file(file: Path) -> Bool {
  any io.read(page_file, _) returned _ { io.is_same_file(page_file, file) returned false }
}

// The file that's read is the page file, since there's no other.
claim before io.read(_, _) { not io.read called }

fn run(options: Options) {
  // Both pictures are made from one drawing, which is of the page that was read.
  claim drawing.design.calls.size <= 1
  claim before page.read(bytes) { last io.read returned contents and contents == bytes }
  claim before drawing.design(given, seed) { page.read returned given and seed == options.seed }
  claim before picture.svg(given, drawn, _, _) {
    page.read returned given and drawing.design returned drawn
  }

  // Each file gets its own picture, and nothing else.
  claim before save(file, svg) {
    (identical(file, options.outline.path()) and picture.svg(style: :outline) returned svg)
      or (identical(file, options.color.path()) and picture.svg(style: :color) returned svg)
  }

  claim before file_changes.save_by_writer(file, _, _) { identical(file, options.color.path()) }
  claim before Writer.add(_, bytes) {
    any picture.svg(_, _, style, _) returned svg { style is :color and bytes == svg.bytes }
  }

  source = io.read(options.page.path()) catch e { fail Failure { exit_code: 2, message: "{e}" } }
  layout = page.read(source) catch e {
    fail Failure { exit_code: 2, message: "in the page file, {e.message}" }
  }

  design = drawing.design(layout, options.seed) catch e {
    fail Failure { exit_code: 1, message: "{e.message}" }
  }

  outline = picture.svg(layout, design, :outline, options.guides)
  color = picture.svg(layout, design, :color, options.guides)
  save_both(options, outline, color) catch io.Error(e) {
    fail Failure { exit_code: 3, message: "{e}" }
  }

  warn_of_thinned_pen(layout)
}

// The pictures give widths to a micrometer, so anything less doesn't show.
fn warn_of_thinned_pen(layout: page.Page) {
  chosen = layout.pen_width else return
  drawn = layout.pen().to_fixed(3)
  if drawn == chosen.to_fixed(3) { return }

  (_, member) = layout.widest_pen()
  io.print_error("vine: pen_width is too wide for this {member}, so the line is {drawn} mm")
}

fn save_both(options: Options, outline: Str, color: Str) {
  page_file = options.page.path()
  outline_file = options.outline.path()
  color_file = options.color.path()
  require_apart(page_file, outline_file, "--outline would overwrite the page file")
  require_apart(page_file, color_file, "--color would overwrite the page file")
  require_apart(outline_file, color_file, same_outputs)

  // The color picture goes to disk first, and takes its file's place last. So whichever picture
  // can't be written, neither file changes.
  file_changes.save_by_writer(color_file, (edit draft) => {
    draft.add(color)
    draft.sync()
    save(outline_file, outline)

    // Two names for a new file can be seen to be the same only once it exists, since links or a
    // disk that ignores case may join them.
    if io.is_same_file(outline_file, color_file) {
      remove_new_file(outline_file)
      fail Failure { exit_code: 2, message: same_outputs }
    }
  }) catch io.Error { reason: :invalid | :not_file | :denied, .. } {
    // A pipe or a device can't have a draft. A file that can't be written fails here again.
    save(color_file, color)
    save(outline_file, outline)
  }
}

// It fails with a Failure, which can't be taken for the draft's io.Error.
fn save(file: Path, svg: Str) {
  claim never uses files except [io.save_or_print]
  claim before io.save_or_print(out, _) { identical(out, file) }

  io.save_or_print(file, add => add(svg)) catch e { fail Failure { exit_code: 3, message: "{e}" } }
}

// If the name is a link, the save made the file that it leads to, and the link is the user's own.
fn remove_new_file(file: Path) {
  claim never uses files except [file_details.resolve_link, file_changes.remove_file]
  claim before file_changes.remove_file(removed, _) {
    any file_details.resolve_link(name) returned target {
      identical(name, file) and identical(target, removed)
    }
  }

  file_changes.remove_file(file_details.resolve_link(file)) catch e {
    fail Failure { exit_code: 3, message: "{e}" }
  }
}

const same_outputs = "--outline and --color name the same file"

fn require_apart(first: Path, second: Path, message: Str) {
  if io.is_same_file(first, second) { fail Failure { exit_code: 2, message } }
}

fn main() -> u8 {
  options = cli.read<Options>("vine") catch e { return cli.report(e) }
  run(options) catch failure {
    return io.report(failure.exit_code, "vine: {system.unquoted_line(failure.message)}")
  }

  0
}
