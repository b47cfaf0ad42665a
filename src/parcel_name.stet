// Decides which names a parcel can have in a survey, for the survey's reader and for `import`.
import ./plan { is_name }

pub type Fault =
  | unprintable  // It's empty, or has control characters.
  | corners_after_colon
  // This is a kind of `corners_after_colon` that gets a message of its own. If the name is also
  // unprintable, `pack` reports the comment and `import` the control characters.
  | comment_after_corners(is_printable: Bool)

// Two rules refuse a name. It has to be printable, and can't have two corners after a colon.
pub fn find_fault(name: Str, is_corner: fn(Str) -> Bool) -> Fault? {
  is_printable = is_name(name)
  has_corners = has_corners_after_colon(name, is_corner)
  if has_corners and has_comment_after_corners(name, is_corner) {
    return :comment_after_corners(is_printable)
  }

  if not is_printable { return :unprintable }
  if has_corners { :corners_after_colon } else { none }
}

// Whether some colon's next two words are corners, as they are if a parcel's own line has run on to
// a later colon. Two are enough, since its third corner may be stuck to what follows.
fn has_corners_after_colon(name: Str, is_corner: fn(Str) -> Bool) -> Bool {
  if not name.has(':') { return false }

  // No corner's name has a colon, so only a word's last colon can have a corner after it.
  words = name.words().list()
  for i, word in words {
    (_, some(rest)) = word.cut_last(':') else continue
    (first, second) = if rest.is_empty() {
      (words.get(i + 1) else continue, words.get(i + 2) else continue)
    } else {
      (rest, words.get(i + 1) else continue)
    }

    if is_corner(first) and is_corner(second) { return true }
  }

  false
}

// Whether the text before some # is already a whole parcel. Every such name has corners after a
// colon, so this only chooses the message.
fn has_comment_after_corners(name: Str, is_corner: fn(Str) -> Bool) -> Bool {
  for at, byte in name.bytes {
    if byte != '#' { continue }
    (_, some(listed)) = name[..at].cut_last(':') else continue
    if listed.words().all(word => is_corner(word)) and listed.words().count() >= 3 { return true }
  }

  false
}
