test "a word keeps its number, and every section is closed" {
  acts: List<List<Text>> = [["The harbour", "the dues."], [], ["", "Harbour dues"]]
  transcript = Transcript.new(acts.map(sections => sections[..]))
  expect transcript.act_ends == [6, 6, 10]
  (text, words) = transcript.finish()
  expect text.list() == [1, 2, 0, 1, 3, 0, 0, 2, 3, 0]
  expect words.look_up("DUES, the") == some([3, 1])
  expect words.look_up("the ferry") is none
}
