import random

const everything = Span { start: 0, end: 1000 }

test "a shortlist gives the answer that counting does, or none" (seed: u32) {
  var rng = random.new(seed)
  act_count = [3, 1000 / uses_per_entry + rng.between(-1, 1), 600][rng.below(3)]
  acts = List.filled_by(1000, _ => u32(rng.below(act_count)))
  spans = [everything, Span { start: 0, end: 500 }, Span { start: 1, end: 1000 }]
  lists = Shortlists.new(acts, act_count, spans[..2])
  for span in spans {
    wanted = Span { start: u32(rng.below(act_count)), end: u32(act_count) }
    plain = tally.count_each(acts[span.start..span.end].filter(place => place >= wanted.start))
    limit = rng.below(140)
    if lists.top_acts(span, wanted, limit) is some(found) {
      expect found == plain.sorted_by(it => -Int(it.count)).first_items(limit)
    }

    if lists.earliest(span, wanted) is some(found) { expect found == plain[0] }
  }
}

test "it answers as far as it goes, and further if it has every act" {
  act_count = each(5, 600)
  lists = Shortlists.new(List.filled_by(1000, at => u32(at % act_count)), act_count, [everything])
  length = 1000 / uses_per_entry
  expect lists.top_acts(everything, everything, length)?.size == min(act_count, length)
  expect (lists.top_acts(everything, everything, length + 1) is none) == (act_count > length)
  expect lists.earliest(everything, everything)?.value == 0
}
