# Most Relevant Acts

A Stet package that ranks acts of law by how often they use a phrase, without visiting each occurrence. It can narrow the ranking by year, find a phrase's earliest use, and find the acts that share two phrases.

## Using it

Add it to your project with `stet add PATH/TO/THIS/FOLDER law/acts`.

```stet
import law/acts { Act, Index, Years }

fn main() {
  index = Index.new([
    Act { title: "Ports Act", year: 1964, sections: ["Harbour dues rise.", "No harbour dues."] },
    Act { title: "Ferries Act", year: 1847, sections: ["A ferry boat pays harbour dues."] },
  ])

  // Prints "Ports Act: 2", and then "Ferries Act: 1".
  for hit in index.top_acts("harbour dues", 10) { Console.print("{hit.title}: {hit.count}") }

  // Prints "Ferries Act".
  for hit in index.top_acts("harbour dues", 10, Years { last: 1900 }) { Console.print(hit.title) }
}
```

| Call | Answer |
|-|-|
| `Index.new(acts)` | An index of the acts, which can be in any order. To change them, build a new one. |
| `top_acts(phrase, limit, years)` | The acts that use the phrase most. A tie goes to the older act, and within a year to the one listed first. |
| `earliest_use(phrase, years)` | The oldest act that uses it, or none. |
| `acts_sharing(first, second, years)` | Every act that uses both phrases, oldest first, with both counts. |
| `count(phrase)` | Its uses in all the acts together. |

- `years` is optional, and includes both its `first` and its `last`.
- A hit has the act's `title` and `year`, the phrase's `count`, and `act`, which is its position in your list.
- A phrase matches whole words within one section, ignoring case and punctuation. Uses may overlap, and titles aren't searched. NOTES.md says just what a word is.
- A phrase with no words fails with `NoWords`. An index holds 2^31 - 1 words and sections, and more fail with `TooLarge`.

`law/acts/invented` makes up a body of law of any size. `stet run demo/main.stet` asks each kind of question of one.

## How it works

The acts are numbered oldest first (index/catalog), and their words become one list of numbers, with a mark after each section (words, vocabulary, transcript). Every position is sorted by what follows it (suffix_array), so a phrase's occurrences are one span of that order (concordance). Each position's act (document_array) goes in a stack of bit rows that halves the acts again and again (wavelet_tree, bit_row). Opening the largest branches first yields the top acts in order, and a branch outside the years is never opened.

On four cores, 10,000 invented acts of some 20 million words are indexed in about 2.5 s. For "of the", which they use 472,275 times, a repeated question takes about:

| Question | Time |
|-|-|
| Count | 0.2 µs |
| Earliest use | 0.4 µs |
| Top 10 | 60 µs |
| Top 10 of a decade | 5 µs |
| Acts shared with "harbour dues" | 130 µs |

Ten times as many acts took 36 s to index, with a peak of 6 GB including their text. At worst, when all the acts use a phrase equally, a ranking opens about one branch for each act. To time it yourself, run `stet build bench/main.stet -o tmp/bench && tmp/bench`.

## What's proved, and what's only tested

Proved, for calls that return:
- The catalog lists each act once, with its own title and year, oldest first.
- A range of years picks exactly the catalog's acts of those years.
- The phrase that's searched for never contains the mark that ends a section.

The rest is only tested, including that the mark is put after every section, and that the tree keeps to the acts that were picked.
- Rankings, year limits, earliest uses and shared acts are compared with counting section by section, on generated laws (tests/model.tests) and on 10,000 invented acts (test/full_size.stet).
- The suffix sort, the phrase search, the tree and the bit rows are each compared with a plain version. Splitting text into words is tested on examples and generated text.
- A phrase with 100,000 times the occurrences of another has to be answered in under 20 times as long.

Indexes and arithmetic that the compiler can't prove safe are checked at run time.
