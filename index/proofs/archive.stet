part of archive

proof fn one_more_part(bytes: [u8], section: Str) {
  require (bytes.last() else separator) == separator

  spec parts = bytes.parts(separator)
  claim (bytes + section.bytes + [separator]).parts(separator)
    == parts[..parts.size - 1] + [section.bytes, []]

  prove is_utf8(section.bytes)
  prove every at in 0..section.size { section[at] != separator } by {
    unfold is_utf8(section.bytes)
  }

  parts_join(bytes + section.bytes, separator, [])
  if bytes.size > 0 {
    rest = bytes[..bytes.size - 1]
    prove bytes == rest + [separator]
    parts_join(rest, separator, [])
    parts_join(rest, separator, section.bytes)
  }
}
