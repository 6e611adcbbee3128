// The index's own copy of the sections, exactly as they were typed.

import parallel

// Follows each section. UTF-8 never has this byte. A list of texts, or of where each one ends,
// could take more room than short sections do themselves.
const separator: u8 = 0xff

pub type Archive { acts: List<List<u8>> }

// Takes the sections of each act.
pub fn Archive.new(acts: [[Text]]) -> Archive {
  Archive { acts: parallel.map(acts, sections => joined(sections)) }
}

fn joined(sections: [Text]) -> List<u8> {
  var bytes = List<u8>()
  bytes.reserve_exact(sections.sum(section => section.size + 1))
  for section in sections {
    bytes.extend(section)
    bytes.push(separator)
  }

  bytes
}

// This reads through the act.
pub fn Archive.sections_of(self, act: u32) -> List<Str> {
  var sections = @acts[act].split(separator).map(it => it.utf8() else panic("a section isn't text"))
  _ = sections.pop()  // Nothing follows the last separator.
  sections
}
