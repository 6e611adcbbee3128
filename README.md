# Most Relevant Acts

A Stet package that ranks acts of law by how often they use a phrase, without visiting each occurrence. It can narrow the ranking by year, find a phrase's earliest use, find the acts that share two phrases, and cite and quote each use.

## Using it

Add it to your project with `stet add PATH/TO/THIS/FOLDER law/acts`.

```stet
import law/acts { Act, Index, Use, Years }

fn main() {
  index = Index.new([
    Act { title: "Ports Act", year: 1964, sections: ["Harbour dues rise.", "No harbour dues."] },
    Act { title: "Ferries Act", year: 1847, sections: ["A ferry boat pays harbour dues."] },
  ])

  // Prints "Ports Act: 2", and then "Ferries Act: 1".
  for hit in index.top_acts("harbour dues", 10) { Console.print("{hit.title}: {hit.count}") }

  // Prints "Ferries Act".
  for hit in index.top_acts("harbour dues", 10, Years { last: 1900 }) { Console.print(hit.title) }

  // Quotes the earliest use: "Ferries Act, section 0: boat pays [harbour dues]."
  for use in index.page_of_uses("harbour dues", skip: 0, limit: 1, context: 2).uses { quote(use) }

  // Quotes the top act's uses: "Ports Act, section 0: [Harbour dues] rise.", and then
  // "Ports Act, section 1: No [harbour dues]."
  for hit in index.top_acts("harbour dues", 1) {
    for use in index.page_of_uses("harbour dues", 0, 20, 2, :act(hit.act)).uses { quote(use) }
  }

  // Fits a quotation in 20 characters: "Ferries Act, section 0: pays [harbour dues]."
  for use in index.page_of_uses("harbour dues", 0, 1, context: 1000, width: 20).uses { quote(use) }
}

fn quote(use: Use) {
  Console.print("{use.title}, section {use.section}: {use.before.text}[{use.text}]{use.after.text}")
}
```

| Call | Answer |
|-|-|
| `Index.new(acts)` | An index of the acts. The years can be in any order, but list each year's acts in chapter order, since the one listed first counts as older. It keeps its own copy of their text, so to change them, build a new one. |
| `top_acts(phrase, limit, years)` | The acts that use the phrase most. A tie goes to the older act, and within a year to the one listed first. |
| `earliest_use(phrase, years)` | The oldest act that uses it, or none. To cite and quote that use, ask for a page of one. |
| `acts_sharing(first, second, years)` | Every act that uses both phrases, oldest first, with both counts. |
| `count(phrase)` | Its uses in all the acts together. |
| `sections_using(phrase, act)` | Each `section` of that act that uses it, in order, with its `count`. |
| `page_of_uses(phrase, skip, limit, context, scope, width)` | The `total` of its uses in the scope, and up to `limit` of those `uses`, after skipping `skip`. They come oldest act first, then by section, then by place. |

- `years` is optional, and includes both its `first` and its `last`.
- A hit has the act's `title` and `year`, the phrase's `count`, and `act`, which is its position in your list.
- `scope` is optional, and is `:years(years)` or `:act(act)`. `width` is optional too.
- `skip`, `context`, `width` and the `limit` of a ranking or a page may each be any Int from 0 up.
- A use has its `act`, `title` and `year`, its `section`, and the bytes of that section from `start` up to `end`. Sections and bytes count from 0, and a section with no words counts too.
- A use's `text` is exactly as it was typed, and so are `before.text` and `after.text`, which have up to `context` words each. A side `is_cut` if it leaves words out, and otherwise runs to the section's edge, unless a width took that text off. Like titles, these texts are borrowed from the index.
- `width` is the most characters that a use's three texts may have together. To fill a line, ask for a very large `context` too. A quotation that's too long loses one word at a time, with the spaces and punctuation around it, from the side that has more characters, or from the end in a tie. Leave room for any "…" or brackets that you add.
- A phrase matches whole words within one section, ignoring case and punctuation. Uses may overlap, and titles aren't searched. NOTES.md says just what a word is.
- Accents count, but not how they were typed. That includes the Thai and Lao "am", whole or in two parts, the order of the accents on a Thai or Lao letter, and the width of a kana's voicing mark.
- A phrase with no words fails with `NoWords`. Otherwise, an act that isn't in your list fails with `NoSuchAct`. An index holds 2^31 - 1 words and sections, and more fail with `TooLarge`.

Some answers may surprise you:
- A width counts Unicode code points, which isn't always the width on a screen. A line break, an accent that's typed apart, a footnote mark and an invisible character are one each, and so is a Chinese character that takes two columns. Line breaks are quoted as they were typed.
- A use that is itself longer than the width is given whole, with no text on either side, so it overruns.
- A phrase can run past a full stop, so "not pay the toll" is found in "not pay. The toll".
- A raised digit separates words, so that a footnote mark can't hide a phrase. The price is that "m²" and "m³" are both "m".
- Only raised digits are footnote marks, so "dues" isn't found in "duesᵃ" or "dues①". Symbols such as * and † do no harm.
- In Chinese, Japanese, Thai, Lao, Khmer and Burmese, each character or letter is a word. So a phrase is also found inside a longer word, as "京都" is in "東京都".
- Only a comma or a point between digits holds a number together, so "500 euros" is found in "1 500 euros", and "£50" in "£.50".
- Full-width letters, digits, currency signs, ％ and ＆ match the plain ones, but a full-width comma or point separates words, so "1,500" isn't found in "１，５００".
- Half-width kana match only their own kind, so "ガス" isn't found in "ｶﾞｽ".
- A radical is a symbol, and not the Chinese character that it looks like, so "一月" isn't found in "⼀月" (U+2F00). Text that's copied from a PDF can have these.
- Case doesn't follow Turkish rules, so "ipek" isn't found in "İPEK".
- Other uses are missed too, with no warning:
  - A word that's joined to another, as in "l'arrêté", "Minister's", "①The" or Korean "법률은".
  - A word that's broken by a hyphen at the end of a line, or by Word's optional hyphen (U+001F).
  - A word that's spelled with other characters, as in older Malayalam, stretched Arabic, Greek capitals without their accents, "Ⅳ" for "IV", or text from a PDF.
- Most symbols are ignored, so different amounts or provisions can count as one: "< 5" and "> 5", or "Art. 3¹" and "Art. 3²". And "2 per cent" is found in "1/2 per cent".
- A quotation that's cut, by its context or its width, can show part of an amount, such as "500 euros" for "1 500 euros" or "5 degrees" for "-5 degrees". It can also show part of a Thai word, since each letter counts as one.

`law/acts/invented` makes up a body of law of any size. `stet run demo/main.stet` asks each kind of question of one.

## How it works

The acts are numbered oldest first (index/catalog), and their words become one list of numbers, with a mark after each section (reader, vocabulary, transcript). Every position is sorted by what follows it (key_sort), so a phrase's occurrences are one span of that order (concordance). Each position's act (document_array) goes in a stack of bit rows that halves the acts again and again (wavelet_tree). Opening the largest branches first yields the top acts, and a branch outside the years is never opened. Since waiting for memory costs more than counting does, a branch of up to 4,096 acts is opened a whole row at a time, down to twigs of 16, and then the largest twigs are opened first.

The order is cut into volumes by first word, as a dictionary is, so that every core can build some (pile, shelf, volume). Two kinds of phrase have a shortcut:
- A common one has its span, its earliest use and the start of its ranking worked out in advance (shortlists). The tree answers what those don't.
- One with at most 512 uses has them counted directly, which is quicker than going down the tree.

For a page, the tree counts the uses in the acts before any given one, and finds the act that has the nth use, so narrowing and skipping visit none. Each cited act's numbers are then read through for the phrase (scan). The text comes from the index's copy of the sections (archive), and each cited section is split into words once (passage). For a width, its characters are counted once too, and a search finds where taking off words would stop (ruler).

## Speed

bench/load.stet indexes a statute book of 10,000 acts and some 20 million words, and asks it 300,000 varied questions, one after another. To time it, run `stet build bench/load.stet -o tmp/load && tmp/load`. On four cores with AVX-512:

| Part | Cost |
|-|-|
| Indexing | 0.8 s, or 1 s without AVX-512, or 2.7 s on one core |
| All the questions | 0.8 s |
| Peak memory | 550 MB, of which the caller's acts and questions are about 200, and the index's copy of the text 130 |

Ten times as many acts took about ten times as long to index, with a peak of 5.1 GB including their text. Text beyond ASCII is slower to read: 20 million Chinese characters took 2 s to index, and 300 million took 39 s. bench/main.stet times single questions.

On 10,000 invented acts, a page of 20 uses takes some 30 µs, however many are skipped. Each page reads the whole of each act that it cites, so a section of a million words costs some 25 ms a page, and 0.1 s for all of its million uses at once. A width of 80 adds up to a fifth to a page's time. Those million uses take 0.2 s with a width of 20, and 1.5 s with a width of a million. The copy of the text takes one more byte for each section, and about 40 for each act.

There are three slow cases. When all the acts use a phrase equally, a ranking that goes beyond its shortlist opens one twig for every 16 acts. When two phrases are in alternate acts, `acts_sharing` takes time in proportion to the acts, though it finds none: 4 ms for a million. And a text that repeats hundreds of words on end within its sections may be sorted mostly on one core, though still in linear time (suffix_array, whole_order). Four copies each of a thousand 5,000-word sections took 8 s to index, where as many different ones took 1 s.

## What's proved, and what's only tested

The index first reads the acts into a *numbered text*, with a number for each word and a mark after each section. It reads a phrase in the same way. **That reading is only tested, and the proofs take it as given.** So if a word is misread, lost or put in the wrong section, an answer can be wrong although every proof holds. The proofs also say nothing of how long a call takes, or of one that panics or runs out of memory.

Proved, of counts and rankings:
- `top_acts` gives what counting the phrase in every act would: true counts, most uses first, and ties to the older act. An act of the years asked for is only left out for `limit` better ones. `count` gives the true total.
- `earliest_use` names the oldest act that has the phrase. `acts_sharing` lists just the acts that have both phrases, oldest first. Their counts are true too.
- Limiting the years only removes the acts of other years. The rest keep their counts and their order.
- `sections_using` lists just the sections that have the phrase, in order. Their counts are true, and add up to the act's count in the ranking.
- Every answer gives an act its own title and year.
- Each act has one mark for each of its sections, and no use runs past a mark or into the next act.
- All of that holds whether or not a question takes a shortcut.

Proved, of pages:
- Paging gives each use in the scope once, in reading order, with a true total. An act has as many uses as the ranking counts.
- Narrowing or skipping changes no use's citation or texts.
- A use's three texts, joined, are an unbroken piece of the section that it cites, just as you gave it to `Index.new`. `start` and `end` are the bytes of the middle text. That this text is the phrase is only tested.
- With no width, a quotation has the context that was asked for.
- With a width, it's just what's left by taking off one word at a time. It fits, unless it's only the use itself. No word is cut in two, and a quotation that already fits is left as it is.
- A width changes no total, citation or use's own text.

Proved, of refusals and long phrases:
- `Index.new` fails if it reads over 2^31 - 1 words and sections, and for no other reason.
- A question is only refused if no words were read in its phrase, or else if it names an act that isn't in your list.
- A phrase of over 60 bytes, however long, is searched for by all the words that were read in it. Most phrases are shorter, and for those that's only tested.

Proved, of the work that's done:
- The shortcut that counts uses one by one is never taken for a phrase that has over 512. That the other ways of answering are quick is only tested.

promises.stet has the terms of the main claims, and the proofs/ folders have the lemmas.

Two things aren't proved, but are checked as an index is built, by proved code that panics if they're wrong:
- The order from the fallback sort (suffix_array), which only a very repetitive text needs. The check adds up to a fifth to such a text's time, and 4 bytes a word.
- The span that's worked out in advance for each common phrase.

Only tested:
- Reading: what a word is, which section it's in, and that it has one number of its own in every act and phrase.
  - The rules for words (index/words) are tested on examples and generated text. The fast code that reads and numbers words is compared with plain versions.
  - What's found is tested not to change with any invisible character but the zero-width space, any full-width letter, digit or sign, any of the three apostrophes, or a footnote mark after a word.
  - The same goes for every character that Unicode's NFD splits into parts. It also goes for "am" in parts, each form of a voicing mark, any order of a Thai or Lao letter's accents, and any accent that isn't on a letter or a digit. Words that are typed in those ways are compared with citing by hand (tests/accents.tests).
  - Every letter of the unspaced scripts but "am" is tested to be a word, and runs of them are compared with counting by hand (tests/unspaced.tests).
  - Phrases of up to 300,000 words are tested to be found whole (test/long_phrases.stet).
- Where each word starts and ends in the typed text, and so that a use's text is the phrase. The rules above for context and widths rely on those edges. Pages are compared with quoting and shortening by hand (tests/paging.tests), and quotations of generated text are split into words again (acts.tests, index/passage.tests).
- That a large text within the limit is indexed without a panic. The largest in a test has 40 million words (test/full_size.stet), so none comes near the limit.
- That calls do return, with no panic. Answers are compared with counting section by section, on generated laws (tests/model.tests), on 10,000 invented acts (test/full_size.stet), and for 4,000 of the benchmark's kind of questions (test/varied_questions.stet). Both sorts, the search, the tree, its rows and the shortlists are each compared with a plain version too.
- That no limit stops a ranking or a page. Limits of every bit length are tried, on rare phrases and common ones (tests/model.tests).
- That a common phrase is quick. Each kind of question is timed by itself on 5,000 acts, within and beyond the shortlists, and a thousand times the uses may take at most ten times as long (test/question_times.stet).
- That citing and quoting don't wait for skipped uses or for other acts, and take linear time in a long section, even for a long phrase or context, with or without a width (test/quoting_times.stet).

Indexes and arithmetic that the compiler can't prove safe are checked at run time. The first `stet prove` of a program that imports this package repeats some of its proofs, which takes about a minute.
