test "a word keeps its number, and every section is closed" {
  acts: List<List<Text>> = [["The harbour", "the dues."], [], ["", "Harbour dues"]]
  var transcript = Transcript.new(acts.map(sections => sections[..]))
  expect transcript.take_text().list() == [1, 2, 0, 1, 3, 0, 0, 2, 3, 0]
  expect transcript.act_ends == [6, 6, 10]
  expect transcript.vocabulary.look_up("DUES, the") == some([3, 1])
  expect transcript.vocabulary.look_up("the ferry") is none
}
