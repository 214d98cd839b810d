import unicode

// A number plate's letters and digits, by which two spellings of it are compared.
pub fn plate_key(plate: Str) -> Text {
  var letters = ""
  for c in plate.upper_ascii().chars {
    if c is 'A'..='Z' | '0'..='9' { letters.push_char(c) }
  }

  letters
}

expect plate_key("kja 482-xa") == "KJA482XA"

// Unlike `plate_key`, this counts the letters and digits of every alphabet.
pub fn is_same_plate(a: Str, b: Str) -> Bool { letters_and_digits(a) == letters_and_digits(b) }

fn letters_and_digits(plate: Str) -> Text {
  var kept = ""
  for c in plate.upper_ascii().chars {
    if unicode.is_letter(c) or unicode.is_digit(c) { kept.push_char(c) }
  }

  kept
}

expect is_same_plate("KJA-482XA", " kja 482 – xa")
expect not is_same_plate("KJA-482XA", each("KJA-428XA", "KJA-482X", "KJA-482XAÉ", "KJA-482XA９"))

test "a van that keeps its plate keeps its key, so no other can take it" (plate: Text) {
  expect plate_key(letters_and_digits(plate)) == plate_key(plate)
}
