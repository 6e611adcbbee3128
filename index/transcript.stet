// The text of all the acts, as one list of numbered words.

part proofs/transcript

import parallel
import ./marks { are_act_ends, closes_sections, marks_in, sections_in }
import ./packed_list { PackedList, item, width_for }
import ./reader { Reading }
import ./vocabulary { Vocabulary, section_end }

// Enough batches to keep the cores busy. Each one's vocabulary has to be merged, so more cost time.
const batch_count = 4

// Words from position `start` on, as their batch numbered them.
type Chunk { start: Size, batch: Size, numbers: List<u32> }

pub type Transcript {
  vocabulary: Vocabulary = Vocabulary.new(),
  pub readonly act_ends: List<Size> = [],  // Where each act ends in the text.
  pub readonly size: Size = 0,
  chunks: List<Chunk> = [],
  renumbered: List<List<u32>> = [],  // For each batch, a table from its numbers to the final ones.
  pub readonly text: ProofOnly<List<u32>> = proof_only([]),
}
  claim @size == @text.size and are_chunks_of(@chunks, @renumbered, @text)

// Takes the sections of each act. Batches of acts are read side by side, and then joined.
pub fn Transcript.new(acts: [[Text]]) -> Transcript {
  claim are_act_ends(result.act_ends, result.text, acts)

  batches = acts.chunks(acts.size / batch_count + 1).list()
  readings = parallel.map(batches, batch => reader.read_acts(batch))
  var whole = Transcript {}
  for at, reading in take readings {
    spec earlier = batches[..at].flat_map(batch => batch)

    spec (ends, text) = (whole.act_ends, whole.text)
    whole.append(batches[at], reading)
    proof act_ends_join(ends, text, earlier, whole.act_ends, whole.text, batches[at])
  }

  whole
}

fn Transcript.append(edit self, acts: [[Text]], take reading: Reading) {
  proved require reading.is_of(acts)
  claim adds_acts(old @act_ends, old @text, @act_ends, @text, acts)

  spec (read_text, chunks) = (reading.text(), reading.chunks)
  ends = reading.act_ends(acts)
  start = @size
  @act_ends.append(ends.map(end => Size(start + end)))
  if @renumbered.is_empty() {
    @vocabulary = take reading.vocabulary
    @renumbered.push(List.filled_by(@vocabulary.size, number => u32(number)))
  } else {
    @renumbered.push(@vocabulary.add_all(reading.vocabulary))
  }

  batch = @renumbered.size - 1
  spec table = @renumbered[batch]

  for at, numbers in take reading.chunks {
    invariant @text == old @text + renumbered_by(table, chunks[..at].flat_map(chunk => chunk))

    @add_chunk(batch, numbers)
  }

  proof renumbering_keeps_ends(ends, read_text, @text[start..], acts)
}

fn Transcript.add_chunk(edit self, batch: Size, take numbers: List<u32>) {
  require batch < @renumbered.size
  claim @text == old @text + renumbered_by(@renumbered[batch], numbers)

  start = @size
  @size += numbers.size
  @text = proof_only(@text + renumbered_by(@renumbered[batch], numbers))
  @chunks.push(Chunk { start, batch, numbers })
}

// Returns the whole text and its vocabulary, and frees the chunks that the text was made from.
pub fn Transcript.finish(take self) -> (PackedList, Vocabulary) {
  claim result.0.numbers == @text

  text = PackedList.filled_by(@size, width_for(@vocabulary.size), @text, (start, count) => {
    @part(start, count)
  })

  (text, @vocabulary)
}

fn Transcript.part(self, start: Size, count: Size) -> List<u32> {
  require start + count <= @size
  claim result == @text[start..start + count]

  var out = List<u32>.filled(count, 0), filled: Size = 0
  first = @chunks.partition_point(it => it.start <= start) - 1
  for at in first..@chunks.size {
    invariant filled <= count and out[..filled] == @text[start..start + filled]
    invariant at == first or filled == count or start + filled == end_before(@chunks, at)

    if filled == count { break }
    chunk = @chunks[at]
    numbers = chunk.numbers[start + filled - chunk.start..].first_items(count - filled)
    renumber(numbers, @renumbered[chunk.batch], edit out[filled..filled + numbers.size])
    filled += numbers.size
  }

  out
}

fn renumber(numbers: [u32], renumbered: [u32], edit out: [u32]) {
  require out.size == numbers.size
  claim every at, number in numbers { out[at] == item(renumbered, number) }

  for at, number in numbers { out[at] = renumbered[number] }
}
