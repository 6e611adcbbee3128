import acts { Act }
import system { FakeStdout }

test "the report answers each question" {
  index = Index.new([
    Act { title: "Mines Act", year: 1911, sections: ["A steam engine.", "Another steam engine."] },
    Act { title: "Railways Act", year: 1854, sections: ["Passenger tolls for a steam engine."] },
  ])

  var stdout = FakeStdout.new()
  with Console = edit stdout { report(index) }
  expect stdout.out.utf8_lossy().trim_end() == """
    "steam engine" is used 3 times.
    It's first used in the Railways Act.

    The acts that use it most:
         2  Mines Act
         1  Railways Act

    Of those up to 1900:
         1  Railways Act

    The acts of the 1850s that also use "passenger tolls":
      Railways Act (1 and 1 times)
    """
}
