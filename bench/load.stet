// Indexes a whole statute book, and asks it varied questions, one after another. The digest covers
// every answer, so two builds that print the same one agree.

import acts { Hit, Index }
import random
import ./statute_book { Question }

fn main() -> u8 {
  (act_count, question_count) = sizes() else {
    Log.line("usage: load [NUMBER_OF_ACTS NUMBER_OF_QUESTIONS]")
    return 2
  }

  var rng = random.new(1)
  laws = statute_book.invent_acts(edit rng, act_count)
  questions = List.filled_by(question_count, _ => statute_book.invent_question(edit rng, laws))

  start = Clock.monotonic()
  index = Index.new(laws)
  indexed = Clock.monotonic()
  var digest: u64 = 0
  for question in questions { answer(index, question, edit digest) }
  answered = Clock.monotonic()

  Log.line("Indexed in {(indexed - start).ms()} ms, and answered in {(answered - indexed).ms()} ms")
  Console.print("Digest of the answers: {digest.hex(16)}")
  0
}

fn sizes() -> (Size, Size)? {
  match Env.args() {
    [] => (10_000, 300_000)
    [laws, questions] if laws.to_int() != 0 => {
      (try Size.of(try laws.to_int()), try Size.of(try questions.to_int()))
    }
    else => none
  }
}

fn answer(index: Index, question: Question, edit digest: u64) {
  Question { ask, phrase, years } = question
  match ask {
    :top(limit) => {
      for hit in index.top_acts(phrase, limit, years) { mix_hit(edit digest, hit) }
    }
    :earliest => {
      if index.earliest_use(phrase, years) is some(hit) { mix_hit(edit digest, hit) }
    }
    :count => mix(edit digest, index.count(phrase))
    :sharing(other) => {
      for hit in index.acts_sharing(phrase, other, years) {
        mix(edit digest, hit.act + (hit.first_count << 20) + (hit.second_count << 30))
      }
    }
  }
}

fn mix_hit(edit digest: u64, hit: Hit) { mix(edit digest, hit.act + (hit.count << 20)) }

fn mix(edit digest: u64, number: Int) { digest = digest *% 0x100_0000_01b3 +% u64(number) +% 1 }
