import acts { Act }
import system { FakeStdout }

test "the report answers each question" {
  index = Index.new([
    Act { title: "Mines Act", year: 1911, sections: ["A steam engine.", "Another steam engine."] },
    Act { title: "Railways Act", year: 1854, sections: ["Passenger tolls for a steam engine."] },
  ])

  var stdout = FakeStdout.new()
  with Console = edit stdout { report(index) }
  expect stdout.out.utf8_lossy().trim_end() == """
    "steam engine" is used 3 times.
    It's first used in the Railways Act.
      Section 0: Passenger tolls for a [steam engine].

    The acts that use it most:
         2  Mines Act
         1  Railways Act

    Of those up to 1900:
         1  Railways Act

    The Mines Act uses it in 2 sections.
    Uses 1 to 2 of 2:
      Section 0: A [steam engine].
      Section 1: Another [steam engine].
    The same uses, with as much context as fits in 60 characters:
      Section 0: A [steam engine].
      Section 1: Another [steam engine].

    The acts of the 1850s that also use "passenger tolls":
      Railways Act (1 and 1 times)
    """
}

test "a quotation shows where words were left out" {
  index = Index.new([Act { title: "Law", year: 1900, sections: ["a b c d e toll f g h i j"] }])
  var stdout = FakeStdout.new()
  with Console = edit stdout {
    print_uses(index.page_of_uses("toll", 0, 1, context_words).uses)
  }

  expect stdout.out.utf8_lossy() == "  Section 0: …b c d e [toll] f g h i…\n"
}

test "an act's uses are also fitted to a line" {
  section =
    "No owner of a mine or of a quarry shall work a steam engine unless it has a safety valve."
  index = Index.new([Act { title: "Law", year: 1900, sections: [section] }])
  var stdout = FakeStdout.new()
  with Console = edit stdout {
    report_on_act(index, "steam engine", index.top_acts("steam engine", 1)[0])
  }

  expect stdout.out.utf8_lossy().lines().last()
    == "  Section 0: …of a quarry shall work a [steam engine] unless it has a safety…"
}
