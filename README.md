# Most Relevant Acts

Legislative librarians are often asked which acts use a phrase most, and a common phrase can occur hundreds of thousands of times. This Stet package is for the programs that they use to answer. It indexes a body of law once, and then ranks the acts for any phrase, without visiting each use of a common one. It can also narrow a ranking by year, find a phrase's earliest use, find the acts that share two phrases, and cite and quote each use.

To see it answer each kind of question about 2,000 invented acts, run `stet run demo/main.stet` in this folder.

## Ranking your own acts

In your project's folder, run `stet add PATH/TO/THIS/FOLDER law/acts`. Save this as src/main.stet, and run it with `stet run src/main.stet`.

```stet
import law/acts { Act, Index, Years }

fn main() {
  index = Index.new([
    Act { title: "Ports Act", year: 1964, sections: ["Harbour dues rise.", "No harbour dues."] },
    Act { title: "Ferries Act", year: 1847, sections: ["A ferry boat pays harbour dues."] },
  ])

  for hit in index.top_acts("harbour dues", 10) { Console.print("{hit.title}: {hit.count}") }

  for hit in index.top_acts("harbour dues", 10, Years { last: 1900 }) {
    Console.print("Up to 1900: {hit.title}")
  }

  for use in index.page_of_uses("harbour dues", skip: 0, limit: 2, context: 2).uses {
    quotation = "{use.before.text}[{use.text}]{use.after.text}"
    Console.print("{use.title}, section {use.section}: {quotation}")
  }
}
```

It prints:

```text
Ports Act: 2
Ferries Act: 1
Up to 1900: Ferries Act
Ferries Act, section 0: boat pays [harbour dues].
Ports Act, section 0: [Harbour dues] rise.
```

The acts can be in any order of years. But list each year's acts in chapter order, since the one that's listed first counts as older. The index keeps its own copy of their text, so to change them, build a new one. If you have no acts at hand, `law/acts/invented` makes up a body of law of any size.

A phrase matches whole words within one section, and titles aren't searched. Case and punctuation are ignored. Accents count, but not how they were typed. Uses may overlap. NOTES.md has the finer rules for words. Before you rely on a count, read the [warnings](#warnings).

## The questions

| Call | Answer |
|-|-|
| `top_acts(phrase, limit, years)` | It lists the acts that use the phrase most. A tie goes to the older act. |
| `count(phrase)` | It counts the uses in all the acts together. |
| `earliest_use(phrase, years)` | It names the oldest act that uses the phrase, or none. To cite and quote that use, ask for a page of one. |
| `acts_sharing(first, second, years)` | It lists every act that uses both phrases, oldest first, with both counts. |
| `sections_using(phrase, act)` | It lists each `section` of that act that uses the phrase, in order, with its `count`. |
| `page_of_uses(phrase, skip, limit, context, scope, width)` | It gives the `total` of the uses in the scope. Then it skips `skip` of those, and quotes up to `limit` more `uses`. They come oldest act first, then by section, then in the order of the text. |

You can leave out `years`, `scope` and `width`. `Years` includes both its `first` and its `last`, and a scope is `:years(years)` or `:act(act)`. A limit, skip, context or width may be any Int from 0 up.

Each hit has the act's `title` and `year`, and the phrase's `count`. It also has `act`, which is the act's position in your list, so the scope `:act(hit.act)` quotes just that act's uses. Titles and quotations are borrowed from the index.

A phrase with no words fails with `NoWords`. Otherwise, an act that isn't in your list fails with `NoSuchAct`, even for a phrase that's never used. `Index.new` fails with `TooLarge` if the acts have over 2^31 - 1 words and sections.

### Quotations

A use cites its `act`, `title`, `year` and `section`, and the bytes of that section from `start` up to `end`. Sections and bytes count from 0, and a section with no words counts too.

Its `text` is exactly as it was typed. So are `before.text` and `after.text`, which have up to `context` words each. A side `is_cut` if it leaves words out. Otherwise it runs to the section's edge, unless a width took that text off.

`width` is the most characters that those three texts may have together. A quotation that's too long loses one word at a time, with the spaces and punctuation around it. The word comes off the side that has more characters, or off the end in a tie. To fill a line, ask for a very large context too, and leave room for any "…" or brackets that you add. With `context: 1000, width: 20`, the example's first quotation is "pays [harbour dues]."

## Warnings

The index doesn't tell you when any of these happens.

### A count can be too low

A use is missed if one of its words is joined to something else, or broken in two.
- A word isn't found inside "l'arrêté", "Minister's", "①The" or Korean "법률은".
- Only raised digits are footnote marks, so "dues" isn't found in "duesᵃ" or "dues①". Symbols such as * and † do no harm.
- A word is broken by a hyphen at the end of a line, or by Word's optional hyphen (U+001F).
- A full-width comma or point breaks a number, so "1,500" isn't found in "１，５００". Full-width letters, digits, currency signs, ％ and ＆ do match the plain ones.

A use is also missed if it's spelled with other characters, as text that's copied from a PDF often is.
- "1,500", "1 500" and "1500" are all different.
- Half-width kana match only their own kind, so "ガス" isn't found in "ｶﾞｽ".
- A radical is a symbol, and not the Chinese character that it looks like, so "一月" isn't found in "⼀月" (U+2F00).
- Case follows Unicode's default rules and not Turkish ones, so "ipek" isn't found in "İPEK".
- Older Malayalam, stretched Arabic, Greek capitals without their accents and "Ⅳ" for "IV" don't match the usual spellings.

### A count can be too high

- A phrase can run past a full stop, since a sentence's end can't be told from "No. 5". So "not pay the toll" is found in "not pay. The toll".
- Most symbols are ignored, so "< 5" and "> 5" count as one, and "2 per cent" is found in "1/2 per cent".
- A raised digit separates words, so that a footnote mark can't hide a phrase. The price is that "m²" and "m³" are both "m", and "Art. 3²" is found in "Art. 3¹".
- Only a comma or a point between digits holds a number together, so "500 euros" is found in "1 500 euros", and "£50" in "£.50".
- In Chinese, Japanese, Thai, Lao, Khmer and Burmese, each character or letter is a word. So a phrase is also found inside a longer word, as "京都" is in "東京都".
- A Thai or Lao "am" that's on no letter or digit is read as "aa". So the phrase "ำหนด" is found in "กาหนด", and not in "กำหนด".

### A quotation can mislead, or overrun its line

- A quotation that's cut, by its context or its width, can show part of an amount, such as "500 euros" for "1 500 euros" or "5 degrees" for "-5 degrees". It can also show part of a Thai word, since each letter counts as one.
- A use that is itself longer than the width is given whole, with no text on either side.
- A width counts Unicode code points, which isn't always the width on a screen. A line break, an accent that's typed apart, a footnote mark and an invisible character are one each, and so is a Chinese character that takes two columns. Line breaks are quoted as they were typed.

### An answer can be slow

- Each page reads the whole of each act that it cites. So a section of a million words costs some 25 ms for every page, though all of its million uses take only 0.1 s at once.
- When all the acts use a phrase equally, a long or narrowed ranking can take time in proportion to the acts.
- So does `acts_sharing` when two phrases are in alternate acts, though it finds none. That's 4 ms for a million acts.
- A text that repeats hundreds of words on end within its sections may be indexed mostly on one core, though still in linear time. Four copies each of a thousand 5,000-word sections took 8 s, where as many different ones took 1 s.
- Text beyond ASCII is slower to index. 20 million Chinese characters took 2 s, and 300 million took 39 s.

## What's proved, and what's only tested

The index first reads the acts into a number for each word, with a mark after each section. It reads a phrase in the same way. **That reading is only tested, and the proofs take it as given.** So if a word is misread, lost or put in the wrong section, an answer can be wrong although every proof holds. The proofs also say nothing of how long a call takes, or of one that panics or runs out of memory.

### Proved

These hold of counts and rankings, whether or not a question takes a shortcut.
- `top_acts` gives what counting the phrase in every act would: true counts, most uses first, and ties to the older act. An act of the years asked for is only left out for `limit` better ones. `count` gives the true total.
- `earliest_use` names the oldest act that has the phrase, and `acts_sharing` lists just the acts that have both phrases, oldest first. Their counts are true too.
- Limiting the years only removes the acts of other years. The rest keep their counts and their order.
- `sections_using` lists just the sections that have the phrase, in order. Their counts are true, and add up to the act's count in the ranking.
- Every answer gives an act its own title and year.
- Each act has one mark for each of its sections, and no use runs past a mark or into the next act.

These hold of pages. Where each word starts and ends in the typed text is only tested, and they rely on it.
- Paging gives each use in the scope once, in reading order, with a true total. An act has as many uses as the ranking counts.
- Narrowing or skipping changes no use's citation or texts, and a width changes no total, citation or use's own text.
- A use's three texts, joined, are an unbroken piece of the section that it cites, just as you gave it to `Index.new`. `start` and `end` are the bytes of the middle text. That this text is the phrase is only tested.
- With no width, a quotation has the context that was asked for. With a width, it's just what's left by taking off one word at a time. It fits, unless it's only the use itself. No word is cut in two, and a quotation that already fits is left as it is.

These hold of refusals and limits.
- `Index.new` fails if it reads over 2^31 - 1 words and sections, and for no other reason.
- A question is only refused if no words were read in its phrase, or else if it names an act that isn't in your list.
- A phrase of over 60 bytes, however long, is searched for by all the words that were read in it. Most phrases are shorter, and for those that's only tested.
- The shortcut that counts uses one by one is never taken for a phrase that has over 512.

### Checked as it runs

Two things aren't proved, but proved code checks them as an index is built, and panics if they're wrong. One is the span that's worked out in advance for each common phrase. The other is the order from the fallback sort, which only a very repetitive text needs. That check adds up to a fifth to such a text's time, and 4 bytes a word. Indexes and arithmetic that the compiler can't prove safe are checked at run time too.

### Only tested

- **What a word is, which section it's in, and that it has one number of its own.** The rules are tested on examples and generated text, and the fast code is compared with plain versions. Phrases of up to 300,000 words are tested to be found whole.
- **Which ways of typing a word are the same.** The tests try every invisible character but the zero-width space, full-width letters, digits and signs, the three apostrophes, footnote marks, and every character that Unicode's NFD splits into parts. They also try "am" in parts, each form of a voicing mark, the order of a Thai or Lao letter's accents, and accents that are on no letter or digit. Every letter of the unspaced scripts but "am" is tested to be a word.
- **Where each word starts and ends.** Pages are compared with quoting and shortening by hand, and quotations of generated text are split into words again.
- **That calls return, with no panic, whatever their limit.** Answers are compared with counting by hand on generated laws, on 10,000 invented acts, and for 4,000 of the benchmark's kind of questions. The largest text in a test has 40 million words, so none comes near the index's limit.
- **That questions are quick.** A thousand times the uses may take at most ten times as long. Citing and quoting are tested not to wait for skipped uses or for other acts, and to take linear time in a long section.

## Speed

bench/load.stet indexes a statute book of 10,000 acts and some 20 million words, and asks it 300,000 varied questions, one after another. To time it, run `stet build bench/load.stet -o tmp/load && tmp/load`. bench/main.stet times single questions. These figures are for four cores with AVX-512.

| Part | Cost |
|-|-|
| Indexing | 0.8 s, or 1 s without AVX-512, or 2.7 s on one core |
| All the questions | 0.8 s |
| Peak memory | 550 MB, of which the caller's acts and questions are about 200, and the index's copy of the text 130 |

Ten times as many acts took about ten times as long to index, with a peak of 5.1 GB including their text.

On 10,000 invented acts, a page of 20 uses takes some 30 µs, however many are skipped, and a width of 80 adds up to a fifth. A million uses from one section take 0.2 s with a width of 20, and 1.5 s with a width of a million.

The first `stet prove` of a program that imports this package repeats some of its proofs, which takes about a minute.

## Working on the package

acts.stet has all that a caller sees, and paging.stet does the work of a page. promises.stet has the terms of the main claims, and the proofs/ folders have the lemmas. The tests are beside each module and in tests/, and the scripts in test/ check large inputs and times. To check a change, run `stet prove --thorough`, and then `stet test --thorough --scripts`.

The modules that are named below are in index/.

The acts are numbered oldest first (catalog). Their words are found (words), given one spelling (spelling), and made into one list of numbers (reader, vocabulary, transcript). Every position is sorted by what follows it (key_sort, or else suffix_array), so a phrase's uses are one span of that order (concordance). The order is cut into volumes by first word, as a dictionary is, so that every core can build some (pile, shelf, volume).

Each position's act (document_array) goes in a stack of bit rows that halves the acts again and again (wavelet_tree). Opening the largest branches first yields the top acts, and a branch outside the years is never opened. Two kinds of phrase have a shortcut. A common one has its span, its earliest use and the start of its ranking worked out in advance (shortlists), and one with at most 512 uses has them counted directly.

For a page, the tree counts the uses in older acts and finds the act that has the nth use, so narrowing and skipping visit none. Each cited act is then read through for the phrase (scan). The text comes from the index's copy of the sections (archive), and each cited section is split into words once (passage). For a width, a search finds where taking off words would stop (ruler).
