test shown {
  "enter 1,000"      => "enter 1,000"
  "Loyer (été)"      => "Loyer (été)"
  `type "C:\new"`    => `type "C:\new"`
  ""                 => `""`
  "enter Ann "       => `"enter Ann "`
  "1\u{a0}000"       => `"1\u{a0}000"`
  `"C:\new" -> café` => `"\"C:\\new\" -> café"`
}
