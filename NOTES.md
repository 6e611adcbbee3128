# Notes

## Open questions
- **Should half-width kana match the usual ones?** For now they don't, so "ガス" isn't found in "ｶﾞｽ". Only full-width forms were asked for.
- **Should a radical match the Chinese character that it looks like?** For now it's a symbol, and separates words, so "一月" isn't found in "⼀月" (U+2F00). Text that's copied from a PDF can have these.
- **Are there footnote marks besides raised digits?** For now a raised letter or a circled digit is part of the word before it, so "dues" isn't found in "duesᵃ" or "dues①". Symbols such as * and † do no harm.

## Rules that must always hold
1. The ranking is what I'd get by counting the phrase in every act, with ties going to the older act.
2. A phrase never runs from one section into the next, or from one act into the next.
3. Limiting the years removes acts from the list, and doesn't change the counts or the order of the rest.
4. No act older than the earliest use has the phrase.
5. The acts that share two phrases are all those that use both, and no others.
6. A common phrase doesn't keep me waiting: no question visits each occurrence of a phrase that has over 512. One with at most 512 may have them visited, since that wait doesn't grow with the book.
7. Putting a footnote mark after a word never changes an answer.
8. Any run of Chinese characters or kana within a section is found there, and never across two sections.
9. Acts within the limit are never refused.

## Other rules
- A word is a run of letters and digits. But each Chinese character (〇 and 々 too), each kana (ー too), and each Thai, Lao, Khmer or Burmese letter is a word by itself, with any accents on it. A run of digits is one number in those scripts too.
- A kana's voicing mark is an accent, so "カ" isn't found in "ガ", nor the half-width "ｶ" in "ｶﾞ".
- A phrase is the same whole words in the same order, whatever their case and the punctuation between them. It may run past a full stop within a section, because a sentence's end can't be told from "No. 5" or "St. John".
- Case follows Unicode's default, and not Turkish rules.
- A hyphen separates words, so "by-law" and "by law" are the same phrase.
- A footnote mark is made of raised digits (⁰ to ⁹). Each separates words as a space does, in acts and phrases alike.
- An apostrophe between letters is part of the word, whether it's typed as ', ’ or ʼ (U+02BC), so "owner" isn't found in "owner's".
- A comma or a point between digits is part of the number, so "1,500" is neither "500" nor "1500". Nothing else joins digits, not even a no-break space or the Arabic "٬", and a point before the first digit is ignored.
- A currency sign, %, & and § are each a word, so "£5" isn't found in "$5".
- Full-width letters, digits, currency signs, ％ and ＆ are the same as the plain ones. A full-width comma, point or apostrophe separates words.
- Accents count, but not how they were typed. One that isn't on a letter or a digit is ignored.
- Soft hyphens, variation selectors and other invisible characters are ignored, wherever they are. The exception is the zero-width space, which separates words.
- Of two acts of one year, the one listed first is older.
- The earliest use names an act, and not a section.
- A range of years whose first is after its last holds no acts.
