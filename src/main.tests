// These tests run the real main on a simulated machine.
import codec
import sha256
import server/scenarios { CommandResult, main_host, read_file, run_command, write_file }
import ./helpers { page_file }
import ./sheet { attributes_in }

const card_sheet = `"width": 70, "height": 60, "root": [12, 48]`
const card_text = `"blocked": [{"rect": [35, 30, 25, 20]}]`
const card = page_file([card_sheet, card_text])

const a5_sheet = `"width": 148, "height": 210, "root": [14, 196]`
const a5_text = `"blocked": [{"rect": [40, 40, 76, 100]}]`

fn with_tool(scene: fn()) {
  scenarios.run(main, autostart: false, files: [("card", card)], scene)
}

fn saved(name: Str) -> Text { read_file(name) else panic("{name} wasn't saved") }

fn refusal(exit_code: u8, message: Str) -> CommandResult {
  CommandResult { exit_code, stderr: "vine: {message}\n" }
}

test "both pictures show the same vine, at the page's true size" with scenarios {
  with_tool(() => {
    expect run_command("card --outline o --color c") == CommandResult {}
    expect attributes_in(saved("o"), "d").size > 4
      and attributes_in(saved("o"), "d") == attributes_in(saved("c"), "d")
    expect saved("o").contains("width='70mm' height='60mm' viewBox='0 0 70 60'")
    expect saved("c").contains("#8a6a35")
    for color in saved("o").split('#').list()[1..] {
      expect color.starts_with("000'") or color.starts_with("fff'")
    }
  })
}

test "a seed always gives the same vine, and another seed another" with scenarios {
  with_tool(() => {
    for (name, seed) in [("a", 5), ("b", 5), ("c", 6)] {
      expect run_command("card --outline o --color {name} --seed {seed}") == CommandResult {}
    }

    expect saved("a") == saved("b") and saved("a") != saved("c")
  })
}

test "guides show the blocked areas" with scenarios {
  with_tool(() => {
    expect run_command("card --outline o --color c --guides") == CommandResult {}
    expect attributes_in(saved("o"), "d")[0]
      == "M35.000,30.000 60.000,30.000 60.000,50.000 35.000,50.000 35.000,30.000Z"
  })
}

test "neither the page nor one picture is overwritten by another" with scenarios {
  with_tool(() => {
    expect run_command("card --outline ./card --color c")
      == refusal(2, "--outline would overwrite the page file")
    expect run_command("card --outline o --color card")
      == refusal(2, "--color would overwrite the page file")
    expect saved("card") == card and read_file("o") is none and read_file("c") is none
    expect run_command("card --outline o --color ./o")
      == refusal(2, "--outline and --color name the same file")
  })
}

test "one new file for both pictures is refused, and isn't made" with scenarios {
  color = each("n.svg", "./n.svg")
  with_tool(() => {
    write_file("page.json", `{"width": 100, "height": 100, "root": [14, 86], "blocked": []}`)
    expect run_command("page.json --outline n.svg --color {color}")
      == refusal(2, "--outline and --color name the same file")
    expect run_command("n.svg --outline outline.svg --color color.svg")
      == refusal(2, `"n.svg": no such file or folder`)
  })
}

const file_names = ["new", "./new", "NEW", "old", "OLD", "card", "no/new"]

test "whatever the two names, both pictures are saved or no file is touched" with scenarios {
  (outline, color, ignores_case) = (each(file_names), each(file_names), each(false, true))
  with_tool(() => {
    write_file("old", "old")
    main_host().edit_disk(disk => { disk.ignores_case = ignores_case })
    before = main_host().edit_disk(disk => copy disk.files)
    if run_command("card --outline {outline} --color {color}").exit_code == 0 {
      expect main_host().edit_disk(disk => disk.files.count((_, bytes) => bytes.contains("<svg")))
        == 2
    } else {
      expect main_host().edit_disk(disk => copy disk.files) == before
    }
  })
}

test "a root inside the text is refused, and nothing is saved" with scenarios {
  with_tool(() => {
    write_file(
      "page.json",
      `{"width": 148, "height": 210, "root": [50, 50], "blocked": [{"rect": [40, 40, 76, 100]}]}`,
    )
    expect run_command("page.json --outline outline.svg --color color.svg")
      == refusal(1, "the root is inside a blocked area")
    expect read_file("outline.svg") is none and read_file("color.svg") is none
  })
}

test "each kind of failure has its exit code" with scenarios {
  with_tool(() => {
    write_file("inside", page_file([`"width": 70, "height": 60, "root": [40, 40]`, card_text]))
    write_file("flat", page_file([`"width": 70, "height": 0, "root": [12, 48]`, card_text]))
    expect run_command("inside --outline o --color c")
      == refusal(1, "the root is inside a blocked area")
    expect run_command("flat --outline o --color c")
      == refusal(2, `in the page file, "height": must be from 0.1 to 10000`)
    expect run_command("x --outline o --color c") == refusal(2, `"x": no such file or folder`)
    expect run_command("card --outline no/o --color c")
      == refusal(3, `"no/o": no such file or folder`)
    expect read_file("o") is none and read_file("c") is none
  })
}

test "a mistyped folder for the color picture leaves the outline as it was" with scenarios {
  with_tool(() => {
    expect run_command("card --outline o --color c") == CommandResult {}
    outline = saved("o")
    expect run_command("card --outline o --color no/c --seed 2")
      == refusal(3, `"no/c": no such file or folder`)
    expect saved("o") == outline
  })
}

type Obstacle = no_folder | is_folder | denied

test "whichever picture can't be saved, and for whatever reason, neither changes" with scenarios {
  (obstacle, broken, has_old_pictures) = (each(Obstacle.all), each("o", "c"), each(true, false))
  with_tool(() => {
    if has_old_pictures {
      for name in ["o", "c"] { write_file(name, "old") }
    }

    main_host().edit_disk(disk => match obstacle {
      :no_folder => {}
      :is_folder => disk.write_file("x/y/z", [])
      :denied => {
        disk.write_file("x/y", [])
        disk.denied = ["x/y"]
      }
    })

    outputs = if broken == "o" { "--outline x/y --color c" } else { "--outline o --color x/y" }
    expect run_command("card {outputs}").exit_code == 3
    for name in ["o", "c"] {
      expect read_file(name) == if has_old_pictures { "old" } else { none }
    }
  })
}

test "wherever the disk fills up, both pictures are saved or neither is" with scenarios {
  (eighths, spare) = (each(0..=8), each(0, -1))
  with_tool(() => {
    expect run_command("card --outline new_o --color new_c") == CommandResult {}
    new = [saved("new_o"), saved("new_c")]
    for name in ["o", "c"] { write_file(name, "old") }
    free_bytes = max(new.sum(svg => svg.size) * eighths / 8 + spare, 0)
    main_host().edit_disk(disk => { disk.free_bytes = free_bytes })

    exit_code = run_command("card --outline o --color c").exit_code
    pictures = [saved("o"), saved("c")]
    expect (exit_code == 0 and pictures == new) or (exit_code == 3 and pictures == ["old", "old"])
    if eighths == 8 and spare == 0 { expect exit_code == 0 }
  })
}

test "runners let a vine start in a narrow margin, but not where there's no room at all"
    with scenarios {
  set_time_limit(120s)
  ring = `"width": 210, "height": 297, "root": [10.5, 148], "blocked": [{"rect": [15.5, 15.5, 179, 266]}]`
  with_tool(() => {
    write_file("off", page_file([ring, `"runners": false`]))
    write_file("on", page_file([ring, `"runners": true`]))
    write_file("yes", page_file([ring, `"runners": "yes"`]))
    write_file(
      "tiny",
      `{"width": 18, "height": 18, "root": [9, 9], "blocked": [], "runners": true}`,
    )
    expect run_command("off --outline o --color c")
      == refusal(1, "there's no room for a curl near the root")
    expect run_command("tiny --outline o --color c")
      == refusal(1, "there's no room for a curl or for 10 mm of runner near the root")
    expect run_command("yes --outline o --color c")
      == refusal(2, `in the page file, "runners": must be true or false`)
    expect read_file("o") is none and read_file("c") is none
    expect run_command("on --outline o --color c") == CommandResult {}
    expect attributes_in(saved("o"), "d").size > 100
      and attributes_in(saved("o"), "d") == attributes_in(saved("c"), "d")
  })
}

// Each layer that has lines, with its own width and then that of any veins in it.
fn pens_in(svg: Str) -> Text {
  svg.split_text("<g id='")
    .list()[1..]
    .filter_map(layer => {
      var widths = attributes_in(layer, "stroke-width")
      widths.dedup()
      if widths.is_empty() { none } else { "{layer.cut('\'').0} {widths.join(" ")}" }
    })
    .join(", ")
}

// A stem is filled after it's outlined, which hides half of that stroke.
table PenCase | file: Text                                         | options: Str                  | stroke: Str | line: Str | vein: Str {
  left_out    | page_file([a5_sheet, a5_text])                     | ""                            | "0.343"     | "0.171"   | "0.103"
  fine        | page_file([a5_sheet, a5_text, `"pen_width": 0.2`]) | ""                            | "0.400"     | "0.200"   | "0.120"
  finest      | page_file([a5_sheet, a5_text, `"stem_width": 0.5, "pen_width": 0.1`]) | "--seed 7" | "0.200"     | "0.100"   | "0.060"
  liner       | page_file([a5_sheet, a5_text, `"pen_width": 0.5`]) | ""                            | "1.000"     | "0.500"   | "0.300"
  guided      | `{"width": 210, "height": 297, "root": [14, 283], "blocked": [{"rect": [40, 40, 130, 207]}], "gap": 2, "pen_width": 0.5}` | "--guides" | "1.000" | "0.500" | "0.300"
  runners     | `{"width": 210, "height": 297, "root": [190, 280], "blocked": [{"rect": [18, 20, 147, 220]}], "runners": true, "gap": 1.2, "pen_width": 0.3}` | "" | "0.600" | "0.300" | "0.180"
  widest      | `{"width": 420, "height": 594, "root": [40, 554], "blocked": [{"rect": [110, 110, 200, 340]}], "border": 20, "text_gap": 10, "gap": 8, "curl_gap": 14, "stem_width": 6, "leaf_length": 40, "smallest_curl": 40, "largest_curl": 110, "pen_width": 2}` | "" | "4.000" | "2.000" | "1.200"
}

test "both pictures show the chosen pen, with veins of three fifths, and the guides keep theirs"
    with scenarios {
  set_time_limit(120s)
  pen = each(PenCase.all)
  with_tool(() => {
    write_file("page.json", pen.file)
    expect run_command("page.json --outline o --color c {pen.options}") == CommandResult {}
    guides = if pen is :guided { "guides 0.171, " } else { "" }
    widths = "{pen.line} {pen.vein}"
    for name in ["o", "c"] {
      expect pens_in(saved(name))
        == "{guides}stem-outlines {pen.stroke}, leaves {widths}, flowers {widths}"
    }
  })
}

test "a pen that's out of range, or is text, is refused by name" with scenarios {
  (pen, reason) = each(("0.09", "from 0.1 to 2"), ("2.01", "from 0.1 to 2"), (`"fine"`, "a number"))
  with_tool(() => {
    write_file("page.json", page_file([a5_sheet, a5_text, "\"pen_width\": {pen}"]))
    expect run_command("page.json --outline o --color c")
      == refusal(2, `in the page file, "pen_width": must be ` + reason)
    expect read_file("o") is none and read_file("c") is none
  })
}

// `limit` is the member that thins the line, if any does.
table WidePen | members: Str                                       | line: Str                    | limit: Str {
  usual_gap   | `"blocked": [], "pen_width": 1`                    | "0.533"                      | "gap"
  leaves_only | `"blocked": [], "flowers": [], "pen_width": 1`     | "0.533"                      | "gap"
  no_leaves   | `"blocked": [], "leaves": [], "pen_width": 1`      | "0.533"                      | "gap"
  stems_only  | `"blocked": [], "leaves": [], "flowers": [], "pen_width": 2` | "2.000"            | ""
  just_fits   | `"blocked": [], "gap": 0.3, "border": 0.2, "pen_width": 0.2` | "0.200"            | ""
  near_edge   | `"blocked": [], "border": 0.4, "pen_width": 0.5`   | "0.400"                      | "border"
  near_text   | `"blocked": [{"circle": [50, 30, 9]}], "text_gap": 0.3, "pen_width": 2` | "0.300" | "text_gap"
  no_text     | `"blocked": [], "text_gap": 0.3, "pen_width": 0.5` | "0.500"                      | ""
}

test "a pen is thinned only as far as the gaps call for, and the run says so" with scenarios {
  pen = each(WidePen.all)
  warning = "vine: pen_width is too wide for this {pen.limit}, so the line is {pen.line} mm\n"
  with_tool(() => {
    write_file("page.json", page_file([card_sheet, pen.members]))
    expect run_command("page.json --outline o --color c")
      == CommandResult { stderr: if pen.limit.is_empty() { "" } else { warning } }
    for name in ["o", "c"] { expect pens_in(saved(name)).contains("leaves {pen.line}") }
  })
}

// How each picture's SHA-256 begins.
table Sample | file: Text                                       | outline: Str                    | color: Str         | warning: Str {
  on_paper   | page_file([a5_sheet, `"blocked": [{"circle": [74, 70, 32]}, {"polygon": [[40, 115], [108, 115], [74, 165]]}], "paper_color": "#fbf5e6", "stem_color": "#563", "flowers": [{"petal": "M0 0 Q-12-12 0-30 Q12-12 0 0", "petals": 8, "color": "#dcae3e"}]`]) | "59e500964bd32fb6" | "dc618ef8df289c8b" | ""
  spirals    | page_file([a5_sheet, a5_text, `"leaves": [], "flowers": []`]) | "6f77a6c701e40329" | "641587336c6ca04f" | ""
  wide_pen   | page_file([a5_sheet, a5_text, `"pen_width": 1`]) | "73a53204169c84b5"              | "1b4f21f558e9fd36" | "vine: pen_width is too wide for this gap, so the line is 0.533 mm\n"
}

fn digest_of(name: Str) -> Text { codec.hex(sha256.sha256(saved(name))).first_bytes(16) }

test "a page file gets the pictures that it always did, with the paper in the color one alone"
    with scenarios {
  set_time_limit(120s)
  sample = each(Sample.all)
  with_tool(() => {
    write_file("page.json", sample.file)
    expect run_command("page.json --outline o --color c")
      == CommandResult { stderr: sample.warning }
    expect digest_of("o") == sample.outline and digest_of("c") == sample.color
    expect not saved("o").contains("id='paper'")
    expect saved("c").contains("id='paper'") == (sample is :on_paper)
  })
}

table Mistake | file: Text                                         | color: Str                     | exit_code: u8                     | message: Str {
  in_border   | page_file([`"width": 148, "height": 210, "root": [4, 196]`, a5_text]) | "color.svg" | 1                                 | "the root is off the page, in its border, or too near a blocked area"
  misspelled  | page_file([a5_sheet, a5_text, `"leaf_lenght": 9`]) | "color.svg"                    | 2                                 | "in the page file, line 1: leaf_lenght isn't allowed here. Did you mean leaf_length?"
  arc         | page_file([a5_sheet, a5_text, `"leaves": [{"shape": "ivy"}, {"shape": "M0 0 A10 10 0 0 1 20 0 Z"}]`]) | "color.svg" | 2 | `in the page file, "leaves[1].shape": expected one of the commands M, L, H, V, C, S, Q, T and Z, on line 1, column 6`
  over_page   | page_file([a5_sheet, a5_text])                     | "./page.json"                  | 2                                 | "--color would overwrite the page file"
  no_folder   | page_file([a5_sheet, a5_text])                     | "missing/color.svg"            | 3                                 | `"missing/color.svg": no such file or folder`
}

test "a run that's refused says why, leaves the page file as it was, and makes no file"
    with scenarios {
  set_time_limit(120s)
  mistake = each(Mistake.all)
  with_tool(() => {
    write_file("page.json", mistake.file)
    before = main_host().edit_disk(disk => copy disk.files)
    expect run_command("page.json --outline outline.svg --color {mistake.color}")
      == refusal(mistake.exit_code, mistake.message)
    expect main_host().edit_disk(disk => copy disk.files) == before
  })
}
