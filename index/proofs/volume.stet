part of volume

proof fn picking_positions_picks_acts(
  ends: [u32],
  positions: [u32],
  acts: [u32],
  part: Span,
  wanted: Span,
  picked: [u32],
) {
  require every position: u32 {
    part.has(position) == (wanted.start <= act_at(ends, position) < wanted.end)
  }

  require are_acts_of(acts, ends, positions),
    are_acts_of(picked, ends, positions.filter(it => part.has(it)))
  claim picked == acts.filter(it => wanted.has(it))

  if positions.last() is some(last) {
    rest = positions.size - 1
    prove positions == positions[..rest] + [last] and acts == acts[..rest] + [acts[rest]]
    picking_positions_picks_acts(
      ends,
      positions[..rest],
      acts[..rest],
      part,
      wanted,
      picked[..picked.size - Int(part.has(last))],
    )
  }
}
