// Indexes 2,000 invented acts, and answers a librarian's questions about them.

import acts { Hit, Index, Use, Years }
import acts/invented

const context_words = 4

// With its label and marks, a quotation of this many characters fits a line of 80.
const quotation_width = 60

fn print_ranking(heading: Str, hits: [Hit]) {
  Console.print("\n{heading}:")
  for hit in hits {
    Console.print("{hit.count.with_commas().pad_start(6)}  {hit.title}")
  }
}

fn print_uses(uses: [Use]) {
  for use in uses {
    opening = if use.before.is_cut { "…" } else { "" }
    closing = if use.after.is_cut { "…" } else { "" }
    quotation = "{opening}{use.before.text}[{use.text}]{use.after.text}{closing}"
    Console.print("  Section {use.section}: {quotation}")
  }
}

fn report_on_act(index: Index, phrase: Str, hit: Hit) {
  sections = index.sections_using(phrase, hit.act)
  page = index.page_of_uses(phrase, 0, 5, context_words, :act(hit.act))
  Console.print("\nThe {hit.title} uses it in {sections.size.with_noun("section", "sections")}.")
  Console.print("Uses 1 to {page.uses.size} of {page.total.with_commas()}:")
  print_uses(page.uses)

  fitted = index.page_of_uses(phrase, 0, 5, Int.max_value(), :act(hit.act), quotation_width)
  Console.print("The same uses, with as much context as fits in {quotation_width} characters:")
  print_uses(fitted.uses)
}

fn report(index: Index) {
  phrase = "steam engine"
  Console.print("\"{phrase}\" is used {index.count(phrase).with_commas()} times.")
  if index.earliest_use(phrase) is some(hit) {
    Console.print("It's first used in the {hit.title}.")
    print_uses(index.page_of_uses(phrase, 0, 1, context_words).uses)
  }

  print_ranking("The acts that use it most", index.top_acts(phrase, 5))
  print_ranking("Of those up to 1900", index.top_acts(phrase, 3, Years { last: 1900 }))
  for hit in index.top_acts(phrase, 1) { report_on_act(index, phrase, hit) }

  Console.print("\nThe acts of the 1850s that also use \"passenger tolls\":")
  for hit in index.acts_sharing(phrase, "passenger tolls", Years { first: 1850, last: 1859 }) {
    Console.print("  {hit.title} ({hit.first_count} and {hit.second_count} times)")
  }
}

fn main() { report(Index.new(invented.body_of_law(2000))) }
