// The index's own copy of the sections, exactly as they were typed.

part proofs/archive

import parallel
import ./catalog { Place }

// Follows each section. UTF-8 never has this byte. A list of texts, or of where each one ends,
// could take more room than short sections do themselves.
const separator: u8 = 0xff

pub type Archive { acts: List<List<u8>>, pub readonly sections: ProofOnly<List<List<Text>>> }
  claim @acts.size == @sections.size
    and every place, bytes in @acts { splits_into(bytes, @sections[place]) }

spec fn splits_into(bytes: [u8], sections: [Text]) -> Bool {
  parts = bytes.parts(separator)
  parts.size == sections.size + 1 and every at, section in sections { parts[at] == section.bytes }
}

// Takes the sections of each act, oldest first.
pub fn Archive.new(acts: [[Text]]) -> Archive {
  claim result.sections.size == acts.size
    and every place, sections in acts { result.sections[place] == sections }

  Archive { acts: parallel.map(acts, sections => joined(sections)), sections: proof_only(acts) }
}

fn joined(sections: [Text]) -> List<u8> {
  claim splits_into(result, sections)

  var bytes = List<u8>()
  bytes.reserve_exact(sections.sum(section => section.size + 1))
  for section in sections {
    proof one_more_part(bytes, section)
    bytes.extend(section)
    bytes.push(separator)
  }

  bytes
}

// This reads through the act.
pub fn Archive.sections_of(self, place: Place) -> List<Str> {
  claim Int(place) < @sections.size and result.size == @sections[Int(place)].size
  claim every at, section in result { section == @sections[Int(place)][at] }

  // Nothing follows the last separator.
  parts = @acts[Int(place)].split(separator).list()
  parts[..parts.size - 1].map(part => part.utf8() else panic("a section isn't text"))
}
