fn split(text: Str) -> Text {
  var words = List<Text>()
  each_word(text, word => words.push(word))
  words.join("|")
}

test split {
  ""                                => ""
  " ;\n— "                          => ""
  "The Minister may, by ORDER,"     => "the|minister|may|by|order"
  "a  b\r\n\tc\u{a0}d\u{200b}e"     => "a|b|c|d|e"
  "section 12(3)(a) by-law"         => "section|12|3|a|by|law"
  "1,500.25 in 1990, 1991. 5."      => "1,500.25|in|1990|1991|5"
  "£5 $5 5% §5 A&B"                 => "£|5|$|5|5|%|§|5|a|&|b"
  "owner's owner’s owners' 'owner'" => "owner's|owner's|owners|owner"
  "har\u{ad}bour \u{feff}dues"      => "harbour|dues"
}

test "case and the way that an accent was typed don't count, but the accent does" {
  expect split("ARRÊTÉ") == split("arre\u{302}te\u{301}")
  expect split("STRASSE oﬃcer") == split("Straße officer")
  expect split("arrêté") != split("arrete")
}

test "any two texts with a space between them have the words of each" (a: Text, b: Text) {
  expect split("{a} {b}") == [split(a), split(b)].filter(part => not part.is_empty()).join("|")
}

test "the shortcut at a space gives what the full rules give at a tab" (parts: List<Text>) {
  expect split(parts.join(" ")) == split(parts.join(" ").replace(" ", "\t"))
}
