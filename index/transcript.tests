test "a word keeps its number, and every section is closed" {
  var transcript = Transcript {}
  transcript.add_act(["The harbour", "the dues."])
  transcript.add_act([])
  transcript.add_act(["", "Harbour dues"])
  expect transcript.text == [1, 2, 0, 1, 3, 0, 0, 2, 3, 0]
  expect transcript.act_ends == [6, 6, 10]
  expect transcript.vocabulary.look_up("DUES, the") == some([3, 1])
  expect transcript.vocabulary.look_up("the ferry") is none
}
