// Which differences in an address, a time and place or the details of work are only spelling.
import unicode

// The text without its capitals, spacing, commas and periods, except where they give a number its
// meaning: .5 isn't 5, 1.5 isn't 15, and neither is 1 5.
pub fn plain(text: Str) -> Text {
  chars = text.chars.list()
  var kept = "", is_after_digit = false, is_after_gap = false
  for at, char in chars {
    is_mark = char is ',' | '.'
    is_before_digit = chars.get(at + 1) is some(next) and unicode.is_digit(next)
    if char.is_space() or (is_mark and not is_before_digit) {
      is_after_gap = true
      continue
    }

    is_digit = unicode.is_digit(char)
    if is_after_digit and is_after_gap and (is_digit or is_mark) { kept.add(" ") }
    kept.push_char(unicode.fold_char(char))
    is_after_digit = is_digit
    is_after_gap = false
  }

  kept
}

pub fn is_alike(a: Str, b: Str) -> Bool { plain(a) == plain(b) }
