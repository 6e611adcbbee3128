// Asks the benchmark's kind of questions of its kind of book, and compares each answer with
// visiting every occurrence. Three million words are enough for many volumes, and for every
// shortcut.

import acts { Act, Hit, Index, SharedHit, Years }
import random
import ../bench/statute_book { Question }
import ../index/words
import ../tests/helpers/checks { check }

type Section { act: Size, words: List<Text> }

// For each word, `locations` has the sections that it's in, and where.
type PlainIndex { sections: List<Section> = [], locations: Map<Text, List<(Size, Size)>> = Map() }

fn read_plainly(laws: [Act]) -> PlainIndex {
  var plain = PlainIndex {}
  for act, law in laws {
    for text in law.sections {
      section = Section { act, words: words.split(text) }
      for at, word in section.words {
        plain.locations.get_or_insert(word, []).push((plain.sections.size, at))
      }

      plain.sections.push(section)
    }
  }

  plain
}

fn PlainIndex.users_oldest_first(self, laws: [Act], phrase: Str, years: Years) -> List<Hit> {
  wanted = words.split(phrase)
  var counts = List<Size>.filled(laws.size, 0), hits = List<Hit>()
  locations = @locations.get(wanted[0]) else return []
  for (number, at) in locations {
    section = @sections[number]
    counts[section.act] += Int(section.words[at..].starts_with(wanted))
  }

  for act, law in laws {
    if counts[act] > 0 and years.first <= law.year <= years.last {
      hits.push(Hit { act, title: law.title, year: law.year, count: counts[act] })
    }
  }

  hits.sorted_by(hit => hit.year)
}

fn agree(index: Index, plain: PlainIndex, laws: [Act], question: Question) -> Bool {
  Question { ask, phrase, years } = question
  users = plain.users_oldest_first(laws, phrase, if ask is :count { Years {} } else { years })
  match ask {
    :top(limit) => {
      index.top_acts(phrase, limit, years) == users.sorted_by(hit => -hit.count).first_items(limit)
    }
    :earliest => index.earliest_use(phrase, years) == users.first()
    :count => index.count(phrase) == users.sum(hit => hit.count)
    :sharing(other) => {
      others = Map.of(plain.users_oldest_first(laws, other, years), hit => (hit.act, hit.count))
      index.acts_sharing(phrase, other, years) == users.filter_map(hit => {
        Hit { act, title, year, count } = hit
        SharedHit { act, title, year, first_count: count, second_count: try others.get(act) }
      })
    }
  }
}

fn check_questions(edit rng: random.Rng, laws: [Act], question_count: Size) {
  (index, plain) = (Index.new(laws), read_plainly(laws))
  for _ in 0..question_count {
    question = statute_book.invent_question(edit rng, laws)
    check(agree(index, plain, laws, question), "{question}")
  }
}

fn main() {
  var rng = random.new(2)
  laws = statute_book.invent_acts(edit rng, 1500)
  check_questions(edit rng, laws, 3000)

  // Copies of very long sections make the index fall back on SA-IS.
  long_winded = laws[..50].map(law => Act { ..law, sections: [law.sections.join(" ")] })
  check_questions(edit rng, laws[50..200].list() + long_winded + long_winded, 1000)
}
