# Notes

## Open questions
There are none.

## Rules that must always hold
1. The ranking is what I'd get by counting the phrase in every act, with ties going to the older act.
2. A phrase never runs from one section into the next, or from one act into the next.
3. Narrowing only removes. The acts that are left in a list keep their counts and their order, and the uses that are left in a page keep their order, citations and texts.
4. No act older than the earliest use has the phrase.
5. The acts that share two phrases are all those that use both, and no others.
6. A common phrase doesn't keep me waiting: no question visits each occurrence of a phrase that has over 512. One with at most 512 may have them visited, since that wait doesn't grow with the book. The one exception is that listing an act's sections, or a page of uses, may read through the acts that it names or cites. Its wait doesn't grow with the uses in other acts, skipped or not, and quoting many uses from one section takes time in proportion to that section and the answer.
7. Putting a footnote mark after a word never changes an answer, except that a quotation shows the mark as it was typed, and its bytes are counted (rule 11). It also counts towards a width, so it may change how much context fits.
8. Any run of Chinese characters or kana within a section is found there, and never across two sections.
9. Acts within the limit are never refused, and no limit, skip, context or width from 0 up stops a question.
10. Paging gives every use exactly once, and agrees with the other answers: an act has as many uses as its count in the ranking, and as its sections' counts add up to. The first is in the act that the earliest use names.
11. I never misquote the law. A use's three texts, joined, are one unbroken piece of the section that it cites, and its words are the phrase's.
12. A width never cuts a word in two, and never changes a quotation that already fits.
13. Accents count, but not how they were typed, in the act or in the phrase. So a Thai, Lao or Japanese word is found with "am" whole or in parts, a Thai or Lao letter's accents in any order, and a voicing mark of any width. An accent that isn't on a letter or a digit never changes what's found, even after the comma or the apostrophe inside a word.

## Other rules
README.md gives the rest.

### Words
- A word is a run of letters and digits. Where each letter is a word by itself, it keeps its accents, and 〇, 々 and ー count as letters. A run of digits is one number in those scripts too.
- A currency sign, %, & and § are each a word, so "£5" isn't found in "$5".
- An apostrophe between letters is part of the word, whether it's typed as ', ’ or ʼ (U+02BC). No Arabic "٬" or no-break space joins digits as a comma does.
- A hyphen, a control character, a full-width apostrophe and the zero-width space each separate words, so "by-law" and "by law" are the same phrase. Soft hyphens, variation selectors and other invisible characters are ignored, wherever they are.

### Accents
- A kana's voicing mark is an accent, so "カ" isn't found in "ガ", nor the half-width "ｶ" in "ｶﾞ". Each of the two marks may be full-width (U+309B, U+309C), half-width (U+FF9E, U+FF9F) or combining (U+3099, U+309A).
- The two parts of the Thai and Lao "am" (U+0E33, U+0EB3) are a ring (U+0E4D, U+0ECD) and "aa" (U+0E32, U+0EB2), and each ring takes one "aa" of its own script. On a letter or a digit, "am" is an accent, even with other accents between its parts, so "ก" isn't found in "กำ". On neither, it's the letter "aa".
- On a digit, or on a letter that isn't Thai or Lao, the order of accents counts unless Unicode's normal forms ignore it.

### Ranges and quotations
- A range of years whose first is after its last holds no acts.
- A use, and each word of its context, runs from its first visible character to its last, accents included. So an invisible character after its last word comes after the use, and so does an accent on a sign, which is no part of a word.
- A side that's cut runs to the outer edge of its farthest word. One that leaves out no word runs to the section's edge even for a context of 0.
- A width never puts back a word that it took off, even if that would then fit. A side that has text but no words loses all of it in one step, and still says that no word was left out.
