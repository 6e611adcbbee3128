// The start of each common phrase's ranking, worked out in advance. Such a phrase is spread over so
// many acts that most branches of the tree are large, and would have to be opened.

import ./fixed_table { FixedTable }
import ./packed_list { PackedList, width_for }
import ./span { Span }
import ./tally { Tally }

// A shortlist has one act for this many uses, within these bounds.
const uses_per_entry = 8
const shortest = 32
const longest = 1024

// `entries` says where its ranking is in `acts` and `counts`. If it `is_whole`, no act is left out.
type Shortlist { span: Span, entries: Span, earliest: Tally, is_whole: Bool }

pub type Shortlists { lists: FixedTable<Shortlist>, acts: PackedList, counts: PackedList }

// `acts` has the act of each sorted position, and each of the `common` spans of it gets a list.
pub fn Shortlists.new(acts: [u32], act_count: Size, common: [Span]) -> Shortlists {
  var lists = List<Shortlist>(), all = List<Tally>()
  for span in common {
    users = acts[span.start..span.end]
    length = (users.size / uses_per_entry).clamp(shortest, longest)
    best = tally.best_of(users, Span { start: 0, end: u32(act_count) }, length)
    lists.push(Shortlist {
      span,
      entries: Span { start: u32(all.size), end: u32(all.size + best.size) },
      earliest: tally.lowest_of(users) else panic("a common phrase has no uses"),
      is_whole: best.size < length,
    })

    all.append(best)
  }

  counts = all.map(entry => entry.count)
  Shortlists {
    lists: FixedTable.new(lists, list => hash(list.span)),
    acts: PackedList.of(all.map(entry => entry.value), width_for(act_count)),
    counts: PackedList.of(counts, width_for(Int(counts.max() else 0) + 1)),
  }
}

fn hash(span: Span) -> u64 { (u64(span.start) << 32) | u64(span.end) }

fn Shortlists.find(self, span: Span) -> Shortlist? {
  @lists.find(hash(span), list => list.span == span)
}

// Returns none if there's no list for that span, or if it ends too soon to tell.
pub simd fn Shortlists.top_acts(self, span: Span, wanted: Span, limit: Size) -> List<Tally>? {
  list = try @find(span)
  (first, _) = list.entries.cut_at(list.entries.start + 64)
  @acts.prefetch_all(first)
  @counts.prefetch_all(first)

  var chosen = List<u32>.filled(min(limit, list.entries.length()), 0), kept: Size = 0
  for at in list.entries.start..list.entries.end {
    if kept >= chosen.size { break }
    chosen[kept] = at
    kept += Int(wanted.has(@acts.get(at)))
  }

  if kept < limit and not list.is_whole { return none }
  chosen[..kept].map(at => Tally { value: @acts.get(at), count: @counts.get(at) })
}

// Returns none if there's no list for that span, or if the oldest act of all isn't wanted.
pub fn Shortlists.earliest(self, span: Span, wanted: Span) -> Tally? {
  list = try @find(span)
  if wanted.has(list.earliest.value) { list.earliest } else { none }
}
