part of transcript

spec fn are_pages_of(pages: [Page], renumbered: [List<u32>], text: [u32]) -> Bool {
  end_before(pages, pages.size) == text.size and every at, page in pages {
    page.start == end_before(pages, at) and page.is_part_of(text, renumbered)
  }
}

spec fn end_before(pages: [Page], at: Int) -> Int {
  if pages.get(at - 1) is some(page) { page.start + page.numbers.size } else { 0 }
}

spec fn Page.is_part_of(self, text: [u32], renumbered: [List<u32>]) -> Bool {
  @batch < renumbered.size
    and @start + @numbers.size <= text.size
    and every at in @start..@start + @numbers.size {
      text[at] == item(renumbered[@batch], @numbers[at - @start])
    }
}
