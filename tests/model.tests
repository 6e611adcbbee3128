// Compares the package with counting by hand. The laws are drawn as lists of words and only then
// typed out, so the model shares nothing with the package, not even the way that it splits words.

import acts { Act, Hit, Index, SectionHit, SharedHit, Years }
import random { Rng }

data Law { title: Text, year: Int, sections: List<List<Text>> }

// With few words and years, long phrases recur and ties are common.
const few_words: List<Text> = ["the", "the", "of", "of", "act", "acts", "1,500", "l'arrêté"]

const gaps: List<Text> = [" ", " ", ", ", ".\n", " (", "—", "¹ ", "⁴⁰", ".²"]

fn any_words(edit rng: Rng, size: Size) -> List<Text> {
  List.filled_by(size, _ => few_words[rng.below(few_words.size)])
}

fn any_phrase(edit rng: Rng) -> List<Text> { any_words(edit rng, 1 + rng.below(4)) }

fn any_year(edit rng: Rng) -> Int { 1900 + rng.below(12) }

// The ends may be in the wrong order, and then no year is within them.
fn any_years(edit rng: Rng) -> Years {
  Years { first: any_year(edit rng) - 3, last: any_year(edit rng) + 3 }
}

fn only_in(years: Years, hits: [Hit]) -> List<Hit> {
  hits.filter(hit => years.first <= hit.year <= years.last)
}

fn any_laws(edit rng: Rng) -> List<Law> { laws_of_size(edit rng, rng.below(40)) }

fn laws_of_size(edit rng: Rng, count: Size) -> List<Law> {
  List.filled_by(count, number => Law {
    title: "Law {number}",
    year: any_year(edit rng),
    sections: List.filled_by(rng.below(5), _ => any_words(edit rng, rng.below(20))),
  })
}

table other_form(c: Char) -> Char {
  'a'  => 'ａ'
  'T'  => 'Ｔ'
  '0'  => '０'
  '\'' => 'ʼ'
  else => c
}

fn typed(edit rng: Rng, words: [Text]) -> Text {
  var text = ""
  for word in words {
    for c in (if rng.chance(0.2) { word.upper_ascii() } else { word }).chars {
      text.push_char(if rng.chance(0.1) { other_form(c) } else { c })
    }

    text.add(gaps[rng.below(gaps.size)])
  }

  text
}

fn index_of(edit rng: Rng, laws: [Law]) -> Index {
  Index.new(laws.map(law => Act {
    title: law.title,
    year: law.year,
    sections: law.sections.map(words => typed(edit rng, words)),
  }))
}

fn Law.count(self, phrase: [Text]) -> Size {
  var count: Size = 0
  for words in @sections {
    for at in 0..words.size { count += Int(words[at..].starts_with(phrase)) }
  }

  count
}

fn users_oldest_first(laws: [Law], phrase: [Text]) -> List<Hit> {
  var hits = List<Hit>()
  for act, law in laws {
    count = law.count(phrase)
    if count > 0 {
      hits.push(Hit { act, title: law.title, year: law.year, count })
    }
  }

  hits.sorted_by(hit => (hit.year, hit.act))
}

fn plain_ranking(laws: [Law], phrase: [Text]) -> List<Hit> {
  users_oldest_first(laws, phrase).sorted_by(hit => (-hit.count, hit.year, hit.act))
}

fn also_using(laws: [Law], hits: [Hit], second: [Text]) -> List<SharedHit> {
  both = hits.map(hit => SharedHit {
    act: hit.act,
    title: hit.title,
    year: hit.year,
    first_count: hit.count,
    second_count: laws[hit.act].count(second),
  })

  both.filter(hit => hit.second_count > 0)
}

test "the ranking equals counting the phrase in every act" (seed: u32) {
  var rng = random.new(seed)
  laws = any_laws(edit rng)
  index = index_of(edit rng, laws)
  for _ in 0..10 {
    phrase = any_phrase(edit rng)
    limit = rng.below(laws.size + 2)
    ranking = plain_ranking(laws, phrase)
    expect index.top_acts(typed(edit rng, phrase), limit) == ranking.first_items(limit)
    expect index.count(typed(edit rng, phrase)) == ranking.sum(hit => hit.count)
  }
}

test "limiting the years only removes acts from the ranking" (seed: u32) {
  var rng = random.new(seed)
  laws = any_laws(edit rng)
  index = index_of(edit rng, laws)
  for _ in 0..10 {
    phrase = any_phrase(edit rng)
    years = any_years(edit rng)
    limit = rng.below(laws.size + 2)
    rest = only_in(years, plain_ranking(laws, phrase))
    expect index.top_acts(phrase.join(" "), limit, years) == rest.first_items(limit)
  }
}

test "no act older than the earliest use has the phrase" (seed: u32) {
  var rng = random.new(seed)
  laws = any_laws(edit rng)
  index = index_of(edit rng, laws)
  for _ in 0..10 {
    phrase = any_phrase(edit rng)
    years = any_years(edit rng)
    users = users_oldest_first(laws, phrase)
    expect index.earliest_use(phrase.join(" ")) == users.first()
    expect index.earliest_use(phrase.join(" "), years) == only_in(years, users).first()
  }
}

test "the acts that share two phrases are those that use each" (seed: u32) {
  var rng = random.new(seed)
  laws = any_laws(edit rng)
  index = index_of(edit rng, laws)
  for _ in 0..10 {
    first = any_phrase(edit rng)
    second = any_phrase(edit rng)
    years = if rng.chance(0.5) { any_years(edit rng) } else { Years {} }
    found = index.acts_sharing(first.join(" "), second.join(" "), years)
    expect found == also_using(laws, only_in(years, users_oldest_first(laws, first)), second)
  }
}

fn Law.sections_using(self, phrase: [Text]) -> List<SectionHit> {
  all = List.filled_by(@sections.size, section => {
    SectionHit { section, count: Law { ..self, sections: [@sections[section]] }.count(phrase) }
  })

  all.filter(hit => hit.count > 0)
}

test "an act's sections are those found by counting the phrase in each" (seed: u32) {
  var rng = random.new(seed)
  laws = any_laws(edit rng)
  index = index_of(edit rng, laws)
  for act, law in laws {
    phrase = any_phrase(edit rng)
    expect index.sections_using(typed(edit rng, phrase), act) == law.sections_using(phrase)
  }
}

// Rare phrases and common ones are answered in different ways. These have from 10 to 5,000 uses.
test "phrases are answered alike, however common they are" {
  set_time_limit(120s)
  var rng = random.new(1)
  laws = laws_of_size(edit rng, 1100)
  index = index_of(edit rng, laws)
  phrases: List<List<Text>> = [
    ["the"],
    ["act"],
    ["of", "the"],
    ["act", "acts"],
    ["act", "act", "act", "of"],
  ]
  for phrase in phrases {
    text = phrase.join(" ")
    all_users = users_oldest_first(laws, phrase)
    for years in [
      Years {},
      Years { first: 1903, last: 1909 },
      Years { first: 1911 },
      Years { last: 0 },
    ] {
      users = only_in(years, all_users)
      ranking = users.sorted_by(hit => -hit.count)
      expect index.earliest_use(text, years) == users.first()
      for limit in [0, 1, 10, 100, laws.size] {
        expect index.top_acts(text, limit, years) == ranking.first_items(limit)
      }

      for second in phrases {
        expect index.acts_sharing(text, second.join(" "), years) == also_using(laws, users, second)
      }
    }
  }
}

test "no limit from 0 up stops a ranking or a page, however common the phrase is" {
  set_time_limit(120s)
  var rng = random.new(1)
  laws = laws_of_size(edit rng, 1100)
  index = index_of(edit rng, laws)
  phrases: List<List<Text>> = [["the"], ["act"], ["of", "the"], ["act", "act", "act", "of"]]
  late = Years { first: 1911 }
  for phrase in phrases {
    (text, ranking) = (phrase.join(" "), plain_ranking(laws, phrase))
    late_ranking = only_in(late, ranking)
    for bits in 0..63 {
      for limit in [(1 << bits) - 1, 1 << bits, Int.max_value() >> bits] {
        expect index.top_acts(text, limit) == ranking[..min(limit, ranking.size)]
        expect index.top_acts(text, limit, late) == late_ranking[..min(limit, late_ranking.size)]
        expect index.page_of_uses(text, 0, limit, 0, :years(late)).uses.size
          == min(limit, late_ranking.sum(hit => hit.count))
      }
    }
  }
}
