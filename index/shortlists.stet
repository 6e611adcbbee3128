// The start of each common phrase's ranking, worked out in advance. Such a phrase is spread over so
// many acts that most branches of the tree are large, and would have to be opened.

part proofs/shortlists

import ./amount { Amount }
import ./answers { is_listed, is_lowest, is_ranking, occurs, outranks }
import ./fixed_table { FixedTable }
import ./packed_list { PackedList, item, width_for }
import ./span { Span }
import ./tally { Tally }

// A shortlist has one act for this many uses, within these bounds.
const uses_per_entry = 8
const shortest = 32
const longest = 1024

// Most questions stop within this many entries, which take only a few lines of the cache. So a
// question starts loading those at once, and not a whole long list.
const prefetched_entries = 64

// `entries` says where its ranking is in `acts` and `counts`. If it `is_whole`, no act is left out.
type Shortlist { span: Span, entries: Span, earliest: Tally, is_whole: Bool }

pub type Shortlists {
  lists: FixedTable<Shortlist>,
  acts: PackedList,
  counts: PackedList,
  pub readonly users: ProofOnly<List<u32>>,
}
  claim every slot in @lists.entries() {
    if slot is some(list) {
      list.is_right(@users, tallies_of(@acts.numbers, @counts.numbers))
    }
  }

const all_acts = Span { start: 0, end: u32.max_value() }

// `acts` has the act of each sorted position, and each of the `common` spans of it gets a list.
pub fn Shortlists.new(acts: [u32], act_count: Size, common: [Span]) -> Shortlists {
  require every place in acts { place < act_count }
  claim result.users == acts

  range = Span { start: 0, end: u32(act_count) }
  var lists = List<Shortlist>(), all = List<Tally>()
  for span in common {
    invariant every list in lists { list.is_right(acts, all) }

    users = acts[span.start..span.end]
    length = (users.size / uses_per_entry).clamp(shortest, longest)
    best = tally.best_of(users, range, length)
    earliest = tally.lowest_of(users) else panic("a common phrase has no uses")
    proof ranking_is_shortlist(users, range, length, best, earliest)
    lists.push(Shortlist {
      span,
      entries: Span { start: u32(all.size), end: u32(all.size + best.size) },
      earliest,
      is_whole: best.size < length,
    })

    all.append(best)
  }

  counts = all.map(entry => entry.count)
  Shortlists {
    lists: FixedTable.new(lists, list => hash(list.span)),
    acts: PackedList.of(all.map(entry => entry.value), width_for(act_count)),
    counts: PackedList.of(counts, width_for(Int(counts.max() else 0) + 1)),
    users: proof_only(acts),
  }
}

fn hash(span: Span) -> u64 { (u64(span.start) << 32) | u64(span.end) }

fn Shortlists.find(self, span: Span) -> Shortlist? {
  @lists.find(hash(span), list => list.span == span)
}

// Returns none if there's no list for that span, or if it ends too soon to tell.
pub simd fn Shortlists.top_acts(self, span: Span, wanted: Span, limit: Amount) -> List<Tally>? {
  claim if result is some(best) {
    span.end <= @users.size and is_ranking(@users[span.start..span.end], wanted, limit, best)
  }

  list = try @find(span)
  (first, _) = list.entries.cut_at(list.entries.start + prefetched_entries)
  @acts.prefetch_all(first)
  @counts.prefetch_all(first)

  var chosen = List<u32>.filled(min(limit, list.entries.length()), 0), kept: Size = 0
  spec var end = Int(list.entries.start)
  for at in list.entries.start..list.entries.end {
    invariant end == at and kept <= min(chosen.size, at - list.entries.start)
    invariant are_chosen(chosen[..kept], @acts.numbers, wanted, list.entries.start, end)

    if kept >= chosen.size { break }
    chosen[kept] = at
    kept += Int(wanted.has(@acts.get(at)))
    spec end += 1
  }

  if kept < limit and not list.is_whole { return none }
  best = chosen[..kept].map(at => Tally { value: @acts.get(at), count: @counts.get(at) })
  proof chosen_are_ranking(self, list, wanted, limit, chosen[..kept], end, best)
  best
}

// Returns none if there's no list for that span, or if the oldest act of all isn't wanted.
pub fn Shortlists.earliest(self, span: Span, wanted: Span) -> Tally? {
  claim if result is not none {
    span.end <= @users.size and is_lowest(@users[span.start..span.end], wanted, result)
  }

  list = try @find(span)
  if wanted.has(list.earliest.value) { list.earliest } else { none }
}
