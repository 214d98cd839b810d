const spaces: List<Text> = [
  " ", "\t", "\n", "\u{85}", "\u{a0}", "\u{1680}", "\u{2003}", "\u{2007}", "\u{200a}", "\u{2028}",
  "\u{202f}", "\u{205f}", "\u{2800}", "\u{3000}",
]

const invisibles: List<Text> = [
  "\u{0}", "\u{7f}", "\u{ad}", "\u{34f}", "\u{180e}", "\u{200b}", "\u{200c}", "\u{200d}",
  "\u{200e}", "\u{202c}", "\u{2060}", "\u{3164}", "\u{fe0f}", "\u{feff}", "\u{fffb}", "\u{e0041}",
]

// A character that's slipped into a name: where it goes, and which it is.
pub data Slip { at: u8, which: u8, is_space: Bool }

// Spells the name so that it reads the same. A space only goes beside another, or at an end.
pub fn disguised(name: Str, slips: [Slip]) -> Text {
  var pieces = List<Text>()
  for c in " {name} ".chars { pieces.push("{c}") }
  gaps = List.filled_by(pieces.size, i => i).filter(i => pieces[i] == " ")
  for slip in slips {
    if slip.is_space {
      at = gaps[slip.at % gaps.size]
      pieces[at] = spaces[slip.which % spaces.size]
        + if pieces[at] == " " { "" } else { pieces[at] }
    } else {
      pieces[slip.at % pieces.size] += invisibles[slip.which % invisibles.size]
    }
  }

  pieces.join("")
}

test "no spaces or invisible characters make a name another" (slips: List<Slip>) {
  name = each("Mama Tobi", "Ikeja 2", "Ọla\u{300} Ṣade\u{301} & Sons", "Malt")
  expect as_read(disguised(name, slips)) == name
  expect key(disguised(unicode.upper(name), slips)) == key(unicode.nfc(name))
}

test "nor do they make different names the same" (slips: List<Slip>) {
  // The last has a Cyrillic о.
  other = each("MamaTobi", "Mam aTobi", "Mama-Tobi", "Mama Tobi.", "Mama Tọbi", "Mama T\u{43e}bi")
  expect key(disguised(other, slips)) != key("Mama Tobi")
}

test "names that clashed in earlier releases still do" (name: Text) {
  expect key(name) == key(unicode.name_key(name))
}

test "a name is only kept if no more than its case and its ends have changed" {
  expect is_kept("Mama  Tobi", each("Mama  Tobi", " MAMA  TOBI "))
  expect not is_kept("Mama  Tobi", each("Mama Tobi", "Mama   Tobi", "Mama  Tobi\u{200b}"))
  expect not is_kept(none, "Mama Tobi")
}
