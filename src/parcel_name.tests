import random

fn is_corner(word: Str) -> Bool { word is "a" | "b" | "c" }

test "each kind of fault is told from the others" {
  (name, fault): (Str, Fault?) = each(
    ("Berga 1:23", none),
    ("Lot: a #3", none),
    ("", some(:unprintable)),
    ("Lot:\ta b", some(:unprintable)),
    ("Lot: a b #3", some(:corners_after_colon)),
    ("Lot: a b c#3", some(:comment_after_corners(true))),
    ("Lot: a b c\t# was", some(:comment_after_corners(false))),
  )
  expect find_fault(name, word => is_corner(word)) == fault
}

test "a name with a comment after its corners has corners after a colon" (seed: u32) {
  var rng = random.new(seed)
  pieces: List<Text> = [":", ": ", "#", " #", "a", "b c", " a b", "\ta", " c", " ", "z"]
  for _ in 0..200 {
    name = List.filled_by(rng.below(10), _ => copy pieces[rng.below(pieces.size)]).join("")
    if has_comment_after_corners(name, word => is_corner(word)) {
      expect has_corners_after_colon(name, word => is_corner(word))
    }
  }
}
