// Checks that no question visits each occurrence. Each is timed by itself on two books with the
// same acts, one of which uses the phrase a thousand times as often.

import acts { Act, Index, Years }
import ../tests/helpers/checks { best_time, check, is_within }

// More than a shortlist holds, and more than the tree opens a row at a time.
const act_count = 5000
const many_uses = 1000

// The larger book takes up to twice as long, and visiting each occurrence at least a hundred times.
const allowed_factor = 10

// The acts use the phrase equally, and ties go to the older, so no shortlist reaches these.
const late = Years { first: 4000 }

// One act in this many has the rare phrase.
const ferry_step = 100

type Question =
  | count
  | count_of_a_near_miss
  | top_ten
  | top_ten_of_late_years
  | whole_ranking
  | earliest
  | earliest_of_late_years
  | shared_with_common
  | shared_with_rare
  | rare_shared_with_it

// The phrase is one word over and over, and each act has its own year.
type Book { index: Index, phrase: Text, uses_per_act: Size }

fn Book.new(phrase_length: Size, uses_per_act: Size) -> Book {
  tolls = "toll ".repeat(uses_per_act + phrase_length - 1)
  laws = List.filled_by(act_count, year => Act {
    title: "Tolls Act",
    year,
    sections: [tolls, if year % ferry_step == 0 { "ferry" } else { "" }],
  })

  Book { index: Index.new(laws), phrase: "toll ".repeat(phrase_length), uses_per_act }
}

fn Book.answers_rightly(self, question: Question) -> Bool {
  ferry_acts = act_count / ferry_step
  match question {
    :count => @index.count(@phrase) == act_count * @uses_per_act
    :count_of_a_near_miss => @index.count("{@phrase}ferry") == 0
    :top_ten => @index.top_acts(@phrase, 10)[9].act == 9
    :top_ten_of_late_years => @index.top_acts(@phrase, 10, late)[9].act == late.first + 9
    :whole_ranking => @index.top_acts(@phrase, act_count).size == act_count
    :earliest => @index.earliest_use(@phrase)?.act == 0
    :earliest_of_late_years => @index.earliest_use(@phrase, late)?.act == late.first
    :shared_with_common => @index.acts_sharing(@phrase, "toll").size == act_count
    :shared_with_rare => @index.acts_sharing(@phrase, "ferry").size == ferry_acts
    :rare_shared_with_it => @index.acts_sharing("ferry", @phrase).size == ferry_acts
  }
}

fn Book.time(self, question: Question) -> Duration {
  what = "the answer to {question}"
  best_time(20, () => {
    for _ in 0..10 { check(@answers_rightly(question), what) }
  })
}

fn main() {
  // One word needs no search, two have a bookmark, and twelve have neither that nor a shortlist.
  for length in [1, 2, 12] {
    (sparse, dense) = (Book.new(length, 1), Book.new(length, many_uses))
    for question in Question.all {
      (few, many) = (sparse.time(question), dense.time(question))
      check(
        is_within(many, allowed_factor, few),
        "{question} of {length} words took {many} with many uses, and {few} with few",
      )
    }
  }
}
