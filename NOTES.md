# Notes

## Open questions
- What is an "am" that isn't on a letter or a digit, as at the start of a phrase? The ticket doesn't say outright. For now it's the letter "aa", since it's the same as its two parts, and rule 16 ignores the ring. So the phrase "ำหนด" is found in "กาหนด", and not in "กำหนด".

## Rules that must always hold
1. The ranking is what I'd get by counting the phrase in every act, with ties going to the older act.
2. A phrase never runs from one section into the next, or from one act into the next.
3. Limiting the years removes acts from the list, and doesn't change the counts or the order of the rest.
4. No act older than the earliest use has the phrase.
5. The acts that share two phrases are all those that use both, and no others.
6. A common phrase doesn't keep me waiting: no question visits each occurrence of a phrase that has over 512. One with at most 512 may have them visited, since that wait doesn't grow with the book. The one exception is that listing an act's sections, or a page of uses, may read through the acts that it names or cites. Its wait doesn't grow with the uses in other acts, skipped or not.
7. Putting a footnote mark after a word never changes an answer, except that a quotation shows the mark as it was typed, and its bytes are counted (rule 11). It also counts towards a width, so it may change how much context fits.
8. Any run of Chinese characters or kana within a section is found there, and never across two sections.
9. Acts within the limit are never refused.
10. Paging gives every use exactly once, and agrees with the other answers: an act has as many uses as its count in the ranking, and as its sections' counts add up to. The first is in the act that the earliest use names.
11. I never misquote the law. A use's three texts, joined, are one unbroken piece of the section that it cites, and its words are the phrase's.
12. Narrowing only removes uses. The rest keep their order, citations and texts.
13. A width never cuts a word in two.
14. A quotation that already fits the width is left as it is.
15. A Thai, Lao or Japanese word is found however its accents were typed, in the act or in the phrase: "am" whole or in parts, a Thai or Lao letter's accents in any order, and a voicing mark of any width.
16. An accent that isn't on a letter or a digit never changes what's found.
17. No limit from 0 up stops a question.

## Other rules
- A word is a run of letters and digits. But each Chinese character (〇 and 々 too), each kana (ー too), and each Thai, Lao, Khmer or Burmese letter is a word by itself, with any accents on it. A run of digits is one number in those scripts too.
- A kana's voicing mark is an accent, so "カ" isn't found in "ガ", nor the half-width "ｶ" in "ｶﾞ". Each of the two marks is one accent, whether it's typed full-width (U+309B, U+309C), half-width (U+FF9E, U+FF9F) or combining (U+3099, U+309A).
- The Thai and Lao "am" (U+0E33, U+0EB3) is the same as its two parts, a ring (U+0E4D, U+0ECD) and "aa" (U+0E32, U+0EB2). On a letter or a digit it's an accent, even with other accents between its parts, so "ก" isn't found in "กำ". Each ring takes one "aa", of its own script.
- Half-width kana match only their own kind, so "ガス" isn't found in "ｶﾞｽ".
- A radical is a symbol, and separates words, so "一月" isn't found in "⼀月" (U+2F00).
- A phrase is the same whole words in the same order, whatever their case and the punctuation between them. It may run past a full stop within a section, because a sentence's end can't be told from "No. 5" or "St. John".
- Case follows Unicode's default, and not Turkish rules.
- A hyphen separates words, so "by-law" and "by law" are the same phrase.
- A footnote mark is made of raised digits (⁰ to ⁹). Each separates words as a space does, in acts and phrases alike. Nothing else is a footnote mark: a raised letter or a circled digit is part of the word before it.
- An apostrophe between letters is part of the word, whether it's typed as ', ’ or ʼ (U+02BC), so "owner" isn't found in "owner's".
- A comma or a point between digits is part of the number, so "1,500" is neither "500" nor "1500". Nothing else joins digits, not even a no-break space or the Arabic "٬", and a point before the first digit is ignored.
- A currency sign, %, & and § are each a word, so "£5" isn't found in "$5".
- Full-width letters, digits, currency signs, ％ and ＆ are the same as the plain ones. A full-width comma, point or apostrophe separates words.
- The accents on one Thai or Lao letter may be typed in any order. On any other letter, or on a digit, their order counts unless Unicode's normal forms ignore it.
- Accents count, but not how they were typed. One that isn't on a letter or a digit is ignored, even after the comma or the apostrophe inside a word.
- Soft hyphens, variation selectors and other invisible characters are ignored, wherever they are. The exception is the zero-width space, which separates words.
- A control character separates words, even Word's optional hyphen (U+001F).
- Of two acts of one year, the one listed first is older.
- The earliest use names an act, and not a section.
- A range of years whose first is after its last holds no acts.
- A section is named by its position in its act, from 0, counting those with no words.
- Uses come in reading order: oldest act first, then by section, then by place within it. Overlapping uses are each listed.
- A page is narrowed, to some years or to one act, before any uses are skipped, and gives the total after narrowing. Any size of skip, context or width is allowed.
- A use runs from the first to the last visible character of its words, accents included. So an invisible character after its last word comes after the use, and so does an accent on a sign, which is no part of a word. A word of context has the same edges.
- Each side of a use runs to the outer edge of its farthest word of context. A side that leaves out no word runs to the section's edge, even for a context of 0, unless a width takes that text off.
- A width is the most characters that a quotation's three texts may have together. Each Unicode code point is one, even a line break, an accent that's typed apart, a footnote mark or an invisible character. So how a text was typed may change how much of it fits.
- A quotation starts with the context that was asked for. While it's too long, a word comes off the start if the text before has more characters than the text after, and otherwise off the end. None is put back, even if it would then fit.
- The spaces and punctuation on both sides of that word go with it. A side that has text but no words loses all of it in one step, and still says that no word was left out.
- A use that's longer than the width is given whole, with no text on either side.
- A phrase with no words is refused first. Otherwise an act that isn't in the list is refused, even for a phrase that's never used.
- The index answers by itself, after the caller has changed or dropped its acts.
- Quoting many uses from one section takes time in proportion to that section and the answer.
