# Most Relevant Acts

A Stet package that ranks acts of law by how often they use a phrase, without visiting each occurrence. It can narrow the ranking by year, find a phrase's earliest use, and find the acts that share two phrases.

## Using it

Add it to your project with `stet add PATH/TO/THIS/FOLDER law/acts`.

```stet
import law/acts { Act, Index, Years }

fn main() {
  index = Index.new([
    Act { title: "Ports Act", year: 1964, sections: ["Harbour dues rise.", "No harbour dues."] },
    Act { title: "Ferries Act", year: 1847, sections: ["A ferry boat pays harbour dues."] },
  ])

  // Prints "Ports Act: 2", and then "Ferries Act: 1".
  for hit in index.top_acts("harbour dues", 10) { Console.print("{hit.title}: {hit.count}") }

  // Prints "Ferries Act".
  for hit in index.top_acts("harbour dues", 10, Years { last: 1900 }) { Console.print(hit.title) }
}
```

| Call | Answer |
|-|-|
| `Index.new(acts)` | An index of the acts, which can be in any order. To change them, build a new one. |
| `top_acts(phrase, limit, years)` | The acts that use the phrase most. A tie goes to the older act, and within a year to the one listed first. |
| `earliest_use(phrase, years)` | The oldest act that uses it, or none. |
| `acts_sharing(first, second, years)` | Every act that uses both phrases, oldest first, with both counts. |
| `count(phrase)` | Its uses in all the acts together. |

- `years` is optional, and includes both its `first` and its `last`.
- A hit has the act's `title` and `year`, the phrase's `count`, and `act`, which is its position in your list.
- A phrase matches whole words within one section, ignoring case and punctuation. Uses may overlap, and titles aren't searched. NOTES.md says just what a word is.
- A phrase with no words fails with `NoWords`. An index holds 2^31 - 1 words and sections, and more fail with `TooLarge`.

`law/acts/invented` makes up a body of law of any size. `stet run demo/main.stet` asks each kind of question of one.

## How it works

The acts are numbered oldest first (index/catalog), and their words become one list of numbers, with a mark after each section (reader, vocabulary, transcript). Every position is sorted by what follows it (key_sort), so a phrase's occurrences are one span of that order (concordance). Each position's act (document_array) goes in a stack of bit rows that halves the acts again and again (wavelet_tree). Opening the largest branches first yields the top acts, and a branch outside the years is never opened. Since waiting for memory costs more than counting does, a branch of up to 4,096 acts is opened a whole row at a time, down to twigs of 16, and then the largest twigs are opened first.

The order is cut into volumes by first word, as a dictionary is, so that every core can build some (pile, shelf, volume). Two kinds of phrase have a shortcut:
- A common one has its span, its earliest use and the start of its ranking worked out in advance (shortlists). The tree answers what those don't.
- One with at most 512 uses has them counted directly, which is quicker than going down the tree.

## Speed

bench/load.stet indexes a statute book of 10,000 acts and some 20 million words, and asks it 300,000 varied questions, one after another. To time it, run `stet build bench/load.stet -o tmp/load && tmp/load`. On four cores with AVX-512:

| Part | Cost |
|-|-|
| Indexing | 0.7 s, or 1 s without AVX-512, or 2.7 s on one core |
| All the questions | 0.8 s |
| Peak memory | 420 MB, of which the caller's acts and questions are about 200 |

Ten times as many acts took 7 s to index, with a peak of 3.8 GB including their text. bench/main.stet times single questions.

There are two slow cases. When all the acts use a phrase equally, a ranking that goes beyond its shortlist opens one twig for every 16 acts. And a text that repeats hundreds of words on end within its sections may be sorted mostly on one core, though still in linear time (suffix_array).

## What's proved, and what's only tested

Proved, for calls that return:
- The catalog lists each act once, with its own title and year, oldest first.
- A range of years picks exactly the catalog's acts of those years.
- No word of a phrase is ever given the number of the mark that ends a section.

The rest is only tested, including that the mark is put after every section, that the search stops at it, and that an answer keeps to the acts that were picked.
- Rankings, year limits, earliest uses and shared acts are compared with counting section by section, on generated laws (tests/model.tests), on 10,000 invented acts (test/full_size.stet), and for 4,000 of the benchmark's kind of questions (test/varied_questions.stet).
- Both sorts, the phrase search, the tree, its rows and the shortlists are each compared with a plain version. The rules for words (index/words) are tested on examples and generated text, and the vector code that splits words is compared with them.
- A phrase with 100,000 times the occurrences of another has to be answered in under 20 times as long.

Indexes and arithmetic that the compiler can't prove safe are checked at run time.
