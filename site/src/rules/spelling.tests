test "capitals, spacing, commas and periods are only spelling" {
  for (a, b) in [
    ("7:00 pm, Town Hall", "7:00 p.m., Town Hall"),
    ("7:00 pm", "7:00PM"),
    ("14 Elm Street", " 14elm\u{a0}street. "),
    ("CAFÉ", "café"),
    ("A sill .5 inch high, 1.5 feet deep", "a sill.5 inch high 1.5 feet deep."),
    ("Room 2, 7:00 pm", "Room 2 \t 7:00 pm"),
    ("", " ,. "),
  ] {
    expect is_alike(a, b)
  }
}

test "numbers keep their meaning" {
  numbers = ["15", "1.5", "1,5", "1 5", ".15", ",15", "1 .5", "1-5", "١٥", "١.٥", "١ ٥"]
  for a in numbers {
    for b in numbers { expect is_alike("Cut {a} feet", "cut {b} feet.") == (a == b) }
  }

  expect not is_alike("1, 5", "15") and not is_alike("1. 5", "1.5")
  expect not is_alike("1 1/2 inches", "11/2 inches")
}

test "a comma or period between digits counts in a notice, but is only a gap in an owner's address" {
  other = each("Lot 1 5", "Lot 1,5")
  expect plain(other) != plain("Lot 1.5") and owner_key(other) == owner_key("Lot 1.5")
  expect owner_key(other) != owner_key("Lot 15")
}

test "every other difference counts" {
  for (a, b) in [
    ("14 Elm Street", "14 Elm St"),
    ("one-story", "one story"),
    ("7:00", "700"),
    ("6'", "6\""),
    ("café", "cafe"),
    ("10²", "102"),
    ("Maße", "Masse"),
  ] {
    expect not is_alike(a, b)
  }
}

table Piece | text: Str {
  small     | "a"
  capital   | "A"
  other     | "b"
  one       | "1"
  two       | "2"
  space     | " "
  comma     | ","
  period    | "."
  hyphen    | "-"
}

// This rewrites the text a rule at a time, where the code reads it once.
fn slow_plain(text: Str) -> Text {
  var marked = text.lower_ascii()
  for digit in ["1", "2"] {
    marked = marked.replace(".{digit}", "P{digit}").replace(",{digit}", "C{digit}")
  }

  marked = marked.replace(".", " ").replace(",", " ").words().list().join(" ")
  for digit in ["1", "2"] {
    for start in ["1", "2", "P", "C"] {
      // Twice, since the gaps in 1 1 1 share a digit.
      for _ in 0..2 {
        marked = marked.replace("{digit} {start}", "{digit}_{start}")
      }
    }
  }

  marked.replace(" ", "").replace("_", " ").replace("P", ".").replace("C", ",")
}

test "the plain form matches a slow model" (pieces: List<Piece>) {
  text = pieces.map(piece => piece.text).join("")
  expect plain(text) == slow_plain(text)
}
