fn shown(text: Str) -> Text { split(text).join("|") }

test shown {
  ""                                => ""
  " ;\n— "                          => ""
  "The Minister may, by ORDER,"     => "the|minister|may|by|order"
  "a  b\r\n\tc\u{a0}d\u{200b}e"     => "a|b|c|d|e"
  "section 12(3)(a) by-law"         => "section|12|3|a|by|law"
  "1,500.25 in 1990, 1991. 5."      => "1,500.25|in|1990|1991|5"
  "2½ per cent ٣.٥"                 => "2½|per|cent|٣.٥"
  "£5 $5 5% §5 A&B"                 => "£|5|$|5|5|%|§|5|a|&|b"
  "owner's owner’s owners' 'owner'" => "owner's|owner's|owners|owner"
  "har\u{ad}bour \u{feff}dues"      => "harbour|dues"
  "har\u{1f}bour"                   => "har|bour"
}

test "a letter of an unspaced script joins nothing but its accents" {
  expect shown("a法'a'法1.〇,5") == "a|法|a|法|1|〇|5"
  expect shown("葛\u{e0100}か\u{ad}\u{3099}ｶﾞｰ") == "葛|が|ｶ\u{3099}|ｰ"
  expect shown("법률 कानून") == "법률|कानून"
}

test "case and the way that an accent was typed don't count, but the accent does" {
  expect shown("ARRÊTÉ") == shown("arre\u{302}te\u{301}")
  expect shown("STRASSE oﬃcer") == shown("Straße officer")
  expect shown("arrêté") != shown("arrete")
}

test "any two texts with a space between them have the words of each" (a: Text, b: Text) {
  expect shown("{a} {b}") == [shown(a), shown(b)].filter(part => not part.is_empty()).join("|")
}

test "the shortcut at a space gives what the full rules give at a tab" (parts: List<Text>) {
  expect shown(parts.join(" ")) == shown(parts.join(" ").replace(" ", "\t"))
}

fn as_typed(text: Str) -> Text { extents(text).map(it => text[it.start..it.end]).join("|") }

test as_typed {
  " ;\n— "                                    => ""
  "the Owner’s £1,500.¹ 'dues'"               => "the|Owner’s|£|1,500|dues"
  "\u{feff}har\u{ad}bour\u{ad}\u{2060} dues"  => "har\u{ad}bour|dues"
  "cafe\u{ad}\u{301}\u{ad} \u{301}a £\u{301}" => "cafe\u{ad}\u{301}|a|£"
  "葛\u{e0100}か\u{3099}ｶﾞนี้"                  => "葛|か\u{3099}|ｶﾞ|นี้"
}
