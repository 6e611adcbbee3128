// Checks that no phrase is lost or cut short for its size, whether it has many words or long ones.

import acts { Act, Index }
import ../tests/helpers/checks { check }

// Each way of typing takes its own path to a word's number.
type Style = one_letter | numbered | accented | chinese | one_long_word

fn piece(style: Style, at: Size) -> Text {
  match style {
    :one_letter => "{Char(u8(Int('a') + at % 26))} "
    :numbered => "w{at} "
    :accented => "É{at}, "
    :chinese => "{Char.of(u32(Int('一') + at % 20_000)) else panic("no such character")}"
    :one_long_word => "w"
  }
}

// The first act has the phrase. Each of the others lacks its first, middle or last piece.
fn is_found_only_whole(style: Style, length: Size) -> Bool {
  pieces = List.filled_by(length, at => piece(style, at))
  phrase = pieces.join("")
  var laws: List<Act> = [Act { title: "Whole", year: 1901, sections: [phrase] }]
  for at in [0, length / 2, length - 1] {
    text = pieces[..at].join("") + pieces[at + 1..].join("")
    laws.push(Act { title: "Part", year: 1900, sections: [text] })
  }

  index = Index.new(laws)
  index.count(phrase) == 1
    and index.top_acts(phrase, laws.size).map(hit => hit.act) == [0]
    and index.earliest_use(phrase)?.act == 0
    and index.acts_sharing(phrase, phrase).map(hit => hit.act) == [0]
}

fn main() {
  for style in Style.all {
    for length in List<Size>.filled_by(200, at => at + 1) + [4096, 300_000] {
      check(is_found_only_whole(style, length), "{length} pieces of {style}")
    }
  }
}
