// A number plate's letters and digits, by which two spellings of it are compared.
pub fn plate_key(plate: Str) -> Text {
  var letters = ""
  for c in plate.upper_ascii().chars {
    if c is 'A'..='Z' | '0'..='9' { letters.push_char(c) }
  }

  letters
}

expect plate_key("kja 482-xa") == "KJA482XA"
