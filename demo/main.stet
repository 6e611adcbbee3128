// Indexes 2,000 invented acts, and answers a librarian's questions about them.

import acts { Hit, Index, Years }
import acts/invented

fn print_ranking(heading: Str, hits: [Hit]) {
  Console.print("\n{heading}:")
  for hit in hits {
    Console.print("{hit.count.with_commas().pad_start(6)}  {hit.title}")
  }
}

fn report(index: Index) {
  phrase = "steam engine"
  Console.print("\"{phrase}\" is used {index.count(phrase).with_commas()} times.")
  if index.earliest_use(phrase) is some(hit) {
    Console.print("It's first used in the {hit.title}.")
  }

  print_ranking("The acts that use it most", index.top_acts(phrase, 5))
  print_ranking("Of those up to 1900", index.top_acts(phrase, 3, Years { last: 1900 }))

  Console.print("\nThe acts of the 1850s that also use \"passenger tolls\":")
  for hit in index.acts_sharing(phrase, "passenger tolls", Years { first: 1850, last: 1859 }) {
    Console.print("  {hit.title} ({hit.first_count} and {hit.second_count} times)")
  }
}

fn main() { report(Index.new(invented.body_of_law(2000))) }
