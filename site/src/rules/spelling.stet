// Which differences between two texts are only spelling. Notices and owners have a rule each, and
// they aren't the same: "1.5" and "1 5" are two measurements in a notice, but one owner's address.
import unicode

// For a notice's address, time and place or details of work. It's the text without its capitals,
// spacing, commas and periods, except where they give a number its meaning: .5 isn't 5, 1.5 isn't
// 15, and neither is 1 5.
pub fn plain(text: Str) -> Text {
  chars = text.chars.list()
  var kept = "", is_after_digit = false, is_after_gap = false
  for at, char in chars {
    is_mark = char is ',' | '.'
    is_before_digit = chars.get(at + 1) is some(next) and unicode.is_digit(next)
    if char.is_space() or (is_mark and not is_before_digit) {
      is_after_gap = true
      continue
    }

    is_digit = unicode.is_digit(char)
    if is_after_digit and is_after_gap and (is_digit or is_mark) { kept.add(" ") }
    kept.push_char(unicode.fold_char(char))
    is_after_digit = is_digit
    is_after_gap = false
  }

  kept
}

pub fn is_alike(a: Str, b: Str) -> Bool { plain(a) == plain(b) }

// For telling whether an owner is already listed. Unlike `plain`, it takes every comma and period
// for a space. A gap between two numbers still counts, since 1 23rd Street isn't 12 3rd Street.
pub fn owner_key(text: Str) -> Text {
  var kept = "", is_after_number = false
  for word in unicode.words(text.replace(".", " ").replace(",", " ")) {
    if is_after_number and word.bytes.first() is some('0'..='9') { kept.add(" ") }
    kept.add(word)
    is_after_number = word.bytes.last() is some('0'..='9')
  }

  unicode.name_key(kept)
}
