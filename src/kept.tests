// Pages keep the vines that earlier versions gave them. test/kept.sh has slower ones, and runners.
import codec
import sha256
import ./helpers { a4, color_picture, small_page }
import ./page { LeafKind, Page }

// How each color picture's SHA-256 began in earlier versions. On `thick` and `sparse`, a branch
// comes back to its parent only in a try that isn't kept, which is no reason to change the vine. On
// `leafy`, the curls stop short by the root, but leaves cover that room.
table Kept | layout: Page | seed: Int                                    | digest: Str {
  book     | Page { ..a4, root: (190, 280), blocked: [:rect(18, 20, 147, 220)] } | 1 | "3f685c878036eee7"
  cut_off  | Page { ..a4, root: (190, 280), blocked: [:rect(16, 16, 150, 90), :rect(16, 135, 178, 110)] } | 2 | "ef488e9e7887f9db"
  column   | Page { ..small_page, blocked: [:rect(32, 30, 36, 76)] } | 7 | "19448bcee9092e8e"
  thick    | Page { width: 35, height: 35, root: (7, 17), border: 1, blocked: [], leaves: [], gap: 0.4, stem_width: 5.6, smallest_curl: 7, largest_curl: 26 } | 1 | "3ab8ca210ad72a8b"
  sparse   | Page { width: 98, height: 98, root: (11, 49), border: 1, blocked: [], leaves: [], flowers: [], gap: 9.9, stem_width: 1.6, smallest_curl: 11, largest_curl: 33 } | 1 | "e93404fa5fe1630c"
  leafy    | Page { width: 60, height: 110, root: (17, 50), blocked: [:rect(28.5, 0, 200, 297)], smallest_curl: 4, largest_curl: 8, curl_gap: 6 } | 1 | "a1cceb69d8ee5918"
  stock    | Page { ..small_page, leaves: [LeafKind { shape: "laurel" }, LeafKind { shape: "ivy" }, LeafKind { shape: "heart" }, LeafKind { shape: "oak" }, LeafKind { shape: "round" }, LeafKind { shape: "pointed" }, LeafKind { shape: "slender" }] } | 1 | "9a4e21f32ced5741"
}

test "without runners, a page gets the picture that it always did" {
  set_time_limit(120s)
  kept = each(Kept.all)
  color = color_picture(kept.layout, kept.seed)
  expect codec.hex(sha256.sha256(color)).starts_with(kept.digest)
}
