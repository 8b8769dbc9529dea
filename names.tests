test shown {
  "enter 1,000"      => "enter 1,000"
  "Loyer (été)"      => "Loyer (été)"
  `type "C:\new"`    => `type "C:\new"`
  ""                 => `""`
  "enter Ann "       => `"enter Ann "`
  "1\u{a0}000"       => `"1\u{a0}000"`
  `"C:\new" -> café` => `"\"C:\\new\" -> café"`
}

// Default_Ignorable_Code_Point, from Unicode's DerivedCoreProperties.txt. Both ends are included.
const ignorable: List<(u32, u32)> = [
  (0xad, 0xad),
  (0x34f, 0x34f),
  (0x61c, 0x61c),
  (0x115f, 0x1160),
  (0x17b4, 0x17b5),
  (0x180b, 0x180f),
  (0x200b, 0x200f),
  (0x202a, 0x202e),
  (0x2060, 0x206f),
  (0x3164, 0x3164),
  (0xfe00, 0xfe0f),
  (0xfeff, 0xfeff),
  (0xffa0, 0xffa0),
  (0xfff0, 0xfff8),
  (0x1bca0, 0x1bca3),
  (0x1d173, 0x1d17a),
  (0xe0000, 0xe0fff),
]

test "every default ignorable character is escaped" {
  for (first, last) in ignorable {
    for code in first..=last {
      char = Char.of(code) else panic("these are all characters")
      expect shown("yes{char}") == `"yes\u{` + Int(code).hex(1) + `}"`
    }
  }
}

test "an accent or other mark that can be seen isn't escaped" {
  name = each("e\u{301}", "1\u{20e3}", "\u{915}\u{93f}", "\u{5d1}\u{5bc}", "\u{1100}\u{1161}")
  expect shown(name) == name and quoted(name) == "\"{name}\""
}
