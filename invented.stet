// Invents a body of law to try the index on. As in real law, a few formulas are everywhere, each
// subject has its own terms and era, and some acts are far longer than the rest.

pub module

import random { Rng }
import ./acts { Act }

const last_year = 2025

table Subject | since: Int | title: Str        | officer: Str           | thing: Str             | charge: Str {
  harbours    | 1800       | "Harbours"        | "harbour master"       | "vessel"               | "harbour dues"
  ferries     | 1800       | "Ferries"         | "harbour master"       | "ferry boat"           | "passenger tolls"
  markets     | 1800       | "Markets"         | "market warden"        | "weighing machine"     | "stall rents"
  fisheries   | 1810       | "Fisheries"       | "water bailiff"        | "vessel"               | "licence fees"
  railways    | 1830       | "Railways"        | "chief inspector"      | "steam engine"         | "passenger tolls"
  mines       | 1842       | "Mines"           | "chief inspector"      | "steam engine"         | "royalties"
  health      | 1848       | "Public Health"   | "medical officer"      | "common lodging house" | "sewer rates"
  telegraphs  | 1863       | "Telegraphs"      | "postmaster general"   | "electric line"        | "licence fees"
  traffic     | 1903       | "Road Traffic"    | "traffic commissioner" | "motor vehicle"        | "licence fees"
  aviation    | 1920       | "Air Navigation"  | "chief inspector"      | "aircraft"             | "landing charges"
  privacy     | 1984       | "Data Protection" | "privacy commissioner" | "computer system"      | "filing fees"
}

// A word that starts with # is a blank, which `fill_in` fills.
const clauses: List<Text> = [
  "The Minister may by order make provision for the inspection of any #thing in the district of #place",
  "Subject to the provisions of this Act, the #officer shall keep a register of every #thing",
  "A person who obstructs the #officer is guilty of an offence and liable to a fine not exceeding #sum pounds",
  "For the purposes of this Act, the #charge shall be paid to the #officer within #number days",
  "Nothing in section #number of this Act applies to any #thing belonging to the borough of #place",
  "The #officer may at any reasonable time enter and examine any #thing",
  "The owner of the #thing may appeal to the court of #place against the decision of the #officer",
  "The Minister may, with the consent of the Treasury, vary the #charge by not more than #sum pounds",
  "A person who without reasonable excuse fails to pay the #charge is guilty of an offence",
  "Notice in writing shall be given to the council of #place not less than #number days before the hearing",
  "The expenses of the #officer shall be defrayed out of the #charge levied under this Act",
  "Regulations under this section shall be laid before Parliament as soon as may be after they are made",
]

const place_starts: List<Text> = [
  "Al", "Bram", "Cal", "Dun", "El", "Fen", "Gar", "Hol", "Kel", "Mor", "Os", "Wen",
]

const place_middles: List<Text> = ["", "a", "ber", "der", "en", "ing", "is", "low", "mer", "ver"]

const place_ends: List<Text> = [
  "by", "combe", "ford", "ham", "holt", "mouth", "stead", "ton", "wick",
]

// Returns `count` acts from the years 1800 to 2025, in no order. They average some 2,000 words.
// The same seed always gives the same acts.
pub fn body_of_law(count: Size, seed: Int = 0) -> List<Act> {
  var rng = random.new(seed)
  List.filled_by(count, _ => invent_act(edit rng))
}

fn invent_act(edit rng: Rng) -> Act {
  subject = Subject.all[rng.below(Subject.all.size)]
  year = rng.between(subject.since, last_year)
  title = "{invent_place(edit rng)} {subject.title} Act {year}"
  most_sections = if rng.chance(0.05) { 600 } else { 50 }
  sections = List.filled_by(rng.between(1, most_sections), _ => invent_section(edit rng, subject))
  Act { title, year, sections }
}

fn invent_section(edit rng: Rng, subject: Subject) -> Text {
  var text = ""
  for _ in 0..rng.between(1, 5) {
    for word in clauses[rng.below(clauses.size)].words() {
      if not text.is_empty() { text.push(' ') }
      if word.starts_with("#") {
        text.add(fill_in(edit rng, word, subject))
      } else {
        text.add(word)
      }
    }

    text.push('.')
  }

  text
}

fn fill_in(edit rng: Rng, blank: Str, subject: Subject) -> Text {
  match blank {
    "#officer" => subject.officer
    "#thing" => subject.thing
    "#charge" => subject.charge
    "#place" => invent_place(edit rng)
    "#number" => "{rng.between(2, 90)}"
    "#sum" => (5 * rng.between(1, 10_000)).with_commas()
    else => panic("a clause has an unknown blank")
  }
}

fn invent_place(edit rng: Rng) -> Text {
  start = place_starts[rng.below(place_starts.size)]
  middle = place_middles[rng.below(place_middles.size)]
  end = place_ends[rng.below(place_ends.size)]
  "{start}{middle}{end}"
}
