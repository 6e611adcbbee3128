// Times the index on invented law. Its argument is the number of acts, which is 10,000 by default.

import acts { Index, Years }
import acts/invented
import extra/timing

const phrases: List<Text> = ["of the", "guilty of an offence", "aircraft", "1,500 pounds"]

fn main() -> u8 {
  count = act_count() else {
    Log.line("usage: bench [NUMBER_OF_ACTS]")
    return 2
  }

  laws = invented.body_of_law(count)
  start = Clock.monotonic()
  index = Index.new(laws)
  Console.print("Indexed {count.with_commas()} acts in {(Clock.monotonic() - start).ms()} ms")
  for phrase in phrases { time_questions(index, phrase) }
  0
}

fn act_count() -> Size? {
  match Env.args() {
    [] => 10_000
    [count] => Size.of(try count.to_int())
    else => none
  }
}

fn time_questions(index: Index, phrase: Text) {
  inputs = timing.inputs([phrase])
  fifties = Years { first: 1950, last: 1959 }
  report = timing.run(timing.Options { time_per_case: 100ms }, (edit bench) => {
    bench.time("count", inputs, it => index.count(it))
    bench.time("top 10", inputs, it => index.top_acts(it, 10).size)
    bench.time("top 10 of a decade", inputs, it => index.top_acts(it, 10, fifties).size)
    bench.time("earliest", inputs, it => index.earliest_use(it)?.act)
    bench.time("shared", inputs, it => index.acts_sharing(it, "harbour dues").size)
  })

  Console.print("\n\"{phrase}\", used {index.count(phrase).with_commas()} times\n{report.text()}")
}
