# Notes

## Open questions
- **May a rare phrase's occurrences be visited?** For now, yes: rule 6 and SPEC.md's "without visiting each occurrence" are taken to be about common phrases, and one with at most 512 uses is counted directly. If they're meant for every phrase, set `few_uses` to 0 in index/volume.stet. The answers are the same, and the benchmark's questions take 1.2 s in place of 0.8 s.
- **How exact is an "exact phrase"?** For now it's the same whole words in the same order, whatever their case and the punctuation between them. So "may by order" finds "may, by Order", and a phrase can run past a full stop inside a section.
- **Will there be laws in Chinese, Japanese or Thai?** For now a script that's written without spaces isn't split any further, so "法律" isn't found in "この法律は", and nothing warns of that. Making each of its characters a word would find it, but also inside longer words.
- **Is a footnote's number part of the word before it?** For now, yes, as in "m²", so "harbour dues" isn't found in "harbour dues¹". Making raised digits a word of their own would find it, and "m" in "m²" too.
- **Should other ways of writing numbers, signs and apostrophes count?** For now only those under "Other rules" do. So "500 euros" is found in "1 500 euros" (even with a no-break space), "٥٠٠" in "١٬٥٠٠" and "£50" in "£.50". And "5%" isn't found in "5％", nor "owner's" in "ownerʼs" (U+02BC). Each could be added to index/words.stet.
- **Should case follow Turkish rules?** For now it follows Unicode's default, so "ipek" isn't found in "İPEK". The Turkish rules would be wrong for other languages, so the caller would have to choose.
- **Which of two acts of one year is older?** For now, the one that comes first in the caller's list.
- **Should the earliest use name a section?** For now it names the oldest act that uses the phrase, since acts are all that the wavelet tree records.

## Rules that must always hold
1. The ranking is what I'd get by counting the phrase in every act, with ties going to the older act.
2. A phrase never runs from one section into the next, or from one act into the next.
3. Limiting the years removes acts from the list, and doesn't change the counts or the order of the rest.
4. No act older than the earliest use has the phrase.
5. The acts that share two phrases are all those that use both, and no others.
6. A common phrase doesn't keep me waiting: no question visits each occurrence.

## Other rules
- A word is a run of letters and digits, in any script.
- A hyphen separates words, so "by-law" and "by law" are the same phrase.
- An apostrophe between letters is part of the word, whether it's straight or curly, so "owner" isn't found in "owner's".
- A comma or a point between digits is part of the number, so "1,500" is neither "500" nor "1500".
- A currency sign, %, & and § are each a word, so "£5" isn't found in "$5".
- Accents count, but not how they were typed. One that isn't on a letter or a digit is ignored.
- Soft hyphens, variation selectors and other invisible characters are ignored, wherever they are. The exception is the zero-width space, which separates words.
- A range of years whose first is after its last holds no acts.
