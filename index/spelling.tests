test "the shortcuts in spelling give what the full rule gives" {
  word = "{each("Owner", "É", "ΟΣ", "a\u{ad}")}{each("", "'", "’")}{each("S", "\u{301}", "ß", "")}"
  visible = word.char_list().filter(c => kind_of(c) is not :invisible)
  straight = unicode.name_key(Text.from_chars(visible)).replace("’", "'")
  expect usual_spelling(word) == straight.replace("'\u{301}", "'")
}

test usual_spelling {
  "Owner’s"  => "owner's"
  "Ｏwnerʼs" => "owner's"
  "L’ARRÊTÉ" => "l'arrêté"
  "ŉ"        => "n"
  "\u{e9}ŉŉ" => "é'n'n"
}
