// Checks the index at the size that it's meant for, where a phrase has hundreds of thousands of
// uses.

import acts { Act, Hit, Index, Years }
import acts/invented
import ../tests/helpers/checks { best_time, check }

// Searches the raw text, which is right for phrases that the invented laws only ever type one way.
fn users_oldest_first(laws: [Act], phrase: Str) -> List<Hit> {
  var hits = List<Hit>()
  for act, law in laws {
    count = law.sections.sum(section => section.count(phrase))
    if count > 0 {
      hits.push(Hit { act, title: law.title, year: law.year, count })
    }
  }

  hits.sorted_by(hit => hit.year)
}

fn check_invented_law() {
  laws = invented.body_of_law(10_000)
  index = Index.new(laws)
  check(index.count("of the") > 400_000, "the size of the laws")
  for phrase in [" of the ", "guilty of an offence", "aircraft", " 1,500 pounds"] {
    users = users_oldest_first(laws, phrase)
    ranking = users.sorted_by(hit => -hit.count)
    check(index.top_acts(phrase, laws.size) == ranking, "the ranking for {phrase}")
    check(index.earliest_use(phrase) == users[0], "the earliest use of {phrase}")

    postwar = index.top_acts(phrase, laws.size, Years { first: 1946, last: 1979 })
    check(postwar == ranking.filter(hit => 1946 <= hit.year <= 1979), "the years for {phrase}")

    shared = index.acts_sharing(phrase, "chief inspector").map(hit => hit.act)
    both = users.filter(hit => laws[hit.act].sections.any(it => it.contains("chief inspector")))
    check(shared == both.map(hit => hit.act), "the acts that share {phrase}")
  }
}

// Visiting each occurrence would take thousands of times as long. One word over and over is also
// the text on which a plain suffix sort would never finish.
fn check_time_ignores_occurrences() {
  rare = time_to_answer(uses_per_act: 1)
  common = time_to_answer(uses_per_act: 100_000)
  check(common < rare * 20, "a common phrase took {common}, and a rare one {rare}")
}

fn time_to_answer(uses_per_act: Size) -> Duration {
  act = Act { title: "Tolls Act", year: 1900, sections: ["toll ".repeat(uses_per_act + 1)] }
  index = Index.new(List.filled(16, act))
  best_time(200, () => {
    check(index.top_acts("toll toll", 3)[2].count == uses_per_act, "the ranking of tolls")
    check(index.earliest_use("toll toll")?.act == 0, "the earliest toll")
    check(index.acts_sharing("toll toll", "toll").size == 16, "the acts that share tolls")
  })
}

fn check_forty_million_words() {
  sections = List<Text>.filled(1000, "harbour dues are payable")
  index = Index.new(List.filled(10_000, Act { title: "Dues Act", year: 1900, sections }))
  check(index.count("harbour dues") == 10_000_000, "the count in 40 million words")
}

fn main() {
  check_invented_law()
  check_time_ignores_occurrences()
  check_forty_million_words()
}
