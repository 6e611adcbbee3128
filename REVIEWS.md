# Reviews

Bugs 1 to 5 have since been fixed. The owner decided that the rest stays as it is, and README.md warns of it.

## 2027-01-08, of 9e885fb

I found four small bugs. Three are in what counts as a word, and one is a panic on a huge limit. I found no fault in the ranking, paging or widths.

### What I tried
All of it was through a caller that added the package with `stet add`.
- Every kind of question, against a separate Python model of NOTES.md's rules: 1,375 generated books of up to 66,000 acts, with 120 questions each. They had ties, repeated sections, empty acts, odd Unicode, phrases of about 60 bytes, and the extremes of year, skip, context and width. No answer differed. The model shares the program's reading of the rules in bugs 1 to 3, which I found by hand.
- Every code point, alone, between letters and between digits. None shifted a quotation. Each cased letter matches its other cases, except the Turkish "ı".
- A million accents on a letter, a word of 20 MB, 8 million different words, 10 million empty sections, 2 million acts, a Fibonacci text, and 100 copies of a 200,000-word section. None took over 5 s to index.
- A book of 1.1 billion words with known answers, asked from several threads after its acts were dropped. It took 30 s and 13 GB, and was right. The limit itself would take more memory than I had.
- README.md's example and the demo.

### Bugs, worst first
1. **A Thai or Lao word is missed if its "am" was typed in two parts.** An act of 1950 has "รัฐมนตรีกําหนด", with U+0E4D U+0E32, and one of 1990 has "รัฐมนตรีกำหนด", with U+0E33. They look the same, and text that has been through NFKC always has the first form. Ask for "กำหนด" ("prescribe").
   - Right: a count of 2, and an earliest use of 1950. NOTES.md says "Accents count, but not how they were typed", and README.md said that no character that can be typed in parts changes what's found.
   - Got: 1, and 1990. In Lao, "ກຳນົດ" (U+0EB3) likewise counts 0 in "ກໍານົດ" (U+0ECD U+0EB2).
2. **The full-width voicing marks ゛ and ゜ (U+309B and U+309C) are dropped, so the wrong word is found.** An act of 1950 has "カ゛ス事業", and one of 1990 has "ガス事業". Widening the half-width "ｶﾞｽ" a character at a time can give the first form.
   - Right: "カス" ("dregs") counts 0, since NOTES.md says "A kana's voicing mark is an accent". "ガス" ("gas") counts 2, with an earliest use of 1950, since it doesn't matter how an accent was typed.
   - Got: "カス" counts 1, and is quoted as "[カ゛ス]事業". "ガス" counts 1, with an earliest use of 1990. In "ハ゜ン", "ハン" counts 1 and "パン" 0.
3. **A stray accent on a comma or an apostrophe cuts the word in two.** The sections are "a fine of 1,\u{301}500 pounds" and "the owner'\u{301}s toll". Such text must be rare.
   - Right: "1,500 pounds" and "owner's" count 1, and "500 pounds" and "owner" count 0. NOTES.md says that an accent "that isn't on a letter or a digit is ignored".
   - Got: the reverse, for all four.
4. **`top_acts` panics on the largest limits.** For one act that has "harbour dues", call `index.top_acts("harbour dues", Int.max_value())`, or give any limit over 2^56.
   - Right: that act. README.md says, under the table of calls, that `limit` "may be any Int from 0 up". It may have meant only a page's, but it gives both the same name, and the same limit works for `page_of_uses`.
   - Got: it compiles, and stops with "not a valid Size".

### For the owner to decide
These follow the written rules, but could hurt a user.
- **A quotation can show a different amount.** "a fine of 1 500 euros" at width 10 gives `…500 [euros]`. "the rate is -5 degrees or…" with a context of 1 gives `…5 [degrees] or…`. "£.50 each" at width 7 gives `…50 [each]`.
- **A width cuts real Thai words,** since each letter counts as one. "นี้" in "พระราชบัญญัตินี้ให้ใช้บังคับ" at width 12 gives `…ญญัติ[นี้]ให้ใ…`, which ends on a vowel without its consonant.
- **Some uses are missed with no warning,** though you've said that you'd rather find one too many. Each of these counts 0:
  - "arrêté" in "de l'arrêté", and "Minister" in "the Minister's consent".
  - "harbour dues" in "har-", a line break and "bour dues".
  - "the dues" in "①The dues", where the circled digit numbers a paragraph.
  - "법률" in "법률은", since Korean joins its particles to the word.
  - "قانون" in "قـانون", which is the same word stretched by a tatweel (U+0640).
- **A use that's longer than the width overruns it.** That's NOTES.md's open question.
- **Each page reads the whole of the act that it cites.** In an act of 1.1 million words, a page of 20 took 10 ms, so paging through its 100,000 uses would take about 50 s. In one section of a million "toll"s, a page took 47 ms at width 80, so all 50,000 pages would take about 40 minutes.

## 2027-01-08, a second review, of 5c83b31

I found one small bug, in what counts as the same word, and no fault in the ranking, paging or limit. The code hasn't changed since the review above, so its four bugs are still open.

### What I tried
I looked where that review didn't, through a caller that added the package with `stet add`.
- **The limit itself.** A book of exactly 2^31 - 1 words and sections was indexed, in about 4 minutes on one core and 20 GiB. Its counts and rankings agreed with a plain recount, and its last use was quoted rightly. One more word failed with `TooLarge`, though only after all of it had been read, which took 15 GiB.
- **The index's own edges.** 1,770 books of up to a million words, with 60 questions each, agreed with a new Python model. Their numbers of words, different words, sections and acts were at or beside powers of two. They had repetitive texts for the fallback sort, sections with no spaces, and words of about 16 bytes. Their words were ASCII, and I gave no widths.
- **Other builds.** Those books got the same answers from a release, on one core, without AVX-512 and as Wasm, and all but the 20 largest did as JavaScript. An ARM build can't be made on this machine.
- **Words.** About 90 cases by hand, of real spellings in many scripts, and of what PDFs and word processors leave in text.
- **Times.** 4 million near-identical words, a table of 6,000 "Free"s, a book listed twice, a hundred acts restated in one section of two others, and 480,000 accents out of order. None took over 8 s to index. 20 million Russian or Korean words took up to 13 s, where English ones take 1 s.

### Bug
5. **A Thai or Lao word is missed if its tone mark was typed before the vowel above the same letter.** An act of 1950 has "เจ้าของท่ีดิน", with U+0E17 U+0E48 U+0E35, and one of 1990 has "เจ้าของที่ดิน", with U+0E17 U+0E35 U+0E48. Ask for "ที่ดิน" ("land").
   - Right: a count of 2, and an earliest use of 1950. It's the same letter with the same two accents, and NOTES.md says "Accents count, but not how they were typed". With a vowel below the letter, as in "ผู้ขาย", both orders do match.
   - Got: 1, and 1990. Lao "ທີ່ດິນ" does the same.
   - This is separate from bug 1, but the two meet: "น้ำ" ("water") isn't found in U+0E19 U+0E4D U+0E49 U+0E32, which isn't its NFKC form either.

### For the owner to decide
These follow the written rules, or a fair reading of them, but could hurt a user.
- **Different provisions and amounts are counted as one.**
  - "Art. 3²" is found in "Art. 3¹", though some countries number inserted articles that way. "10 litres" is found in "10⁶ litres".
  - "load > 5 tons" is found in "load < 5 tons", and "2 per cent" in "1/2 per cent".
  - "5%" is found in "１．５％", and "5 metres" in "1·5 metres", with the raised point of older British printing.
  - A private-use character, as used for a rare Chinese character in a name, is a gap. So "東<U+E001>京" is found in both "東<U+E000>京" and "東京".
- **More uses are missed with no warning.** Each of these counts 0:
  - "harbour dues" in "har<U+001F>bour dues". That's Word's optional hyphen. NOTES.md says that invisible characters are ignored, but a control character separates words.
  - Malayalam "സർക്കാർ" ("government") in its older encoding, where each "ർ" is U+0D30 U+0D4D U+200D. Bengali "ৎ" is the same.
  - "قانون" in Arabic presentation forms, and "artículo" with a dotless "ı" and U+0301. Text that's copied from a PDF can have either.
  - Thai "และ" ("and") with its "แ" typed as two "เ"s, and "Part IV" in "Part Ⅳ" (U+2163).
  - "νόμος" in "ΝΟΜΟΣ", since Greek capitals drop their accents.
- **`acts_sharing` has a slow case that README.md doesn't list.** If alternate acts use each phrase, its time grows with the acts, although the answer is empty. It's mild: 0.04 ms for 10,000 acts, and 4 ms for a million.
