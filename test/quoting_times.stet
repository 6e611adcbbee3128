// Checks that citing and quoting only wait for the acts that they cite, and read those in linear
// time.

import acts { Index, SectionHit, Use, Years }
import ../tests/helpers/checks { best_time, check, is_within }
import ../tests/helpers/laws { act, one_act, shown }

const million = 1_000_000

fn check_skipping_is_free() {
  index = Index.new(List.filled(10_000, act(1900, List.filled(100, "harbour dues are payable"))))
  near = best_time(200, () => check_page_between_acts(index, 99, 0))
  far = best_time(200, () => check_page_between_acts(index, 654_399, 6543))
  check(is_within(far, 3, near), "a far page took {far}, and a near one {near}")
}

fn check_page_between_acts(index: Index, skip: Size, first_act: Size) {
  page = index.page_of_uses("harbour dues", skip, 2, 2)
  cited = page.uses.map(it => "{it.act}.{it.section}").join(" ")
  check(page.total == million and cited == "{first_act}.99 {first_act + 1}.0", "skipping {skip}")
}

fn check_other_acts_are_free() {
  (few, many) = (time_between_acts(uses: 1), time_between_acts(uses: million))
  check(
    is_within(many, 10, few),
    "an act took {many} beside long ones, and {few} beside short ones",
  )
}

// Asks about an act that has one use. The acts before and after it have that many each.
fn time_between_acts(uses: Size) -> Duration {
  tolls = "toll ".repeat(uses)
  index = Index.new([act(1900, [tolls]), act(1901, ["toll"]), act(1902, [tolls])])
  best_time(200, () => {
    check(index.sections_using("toll", 1).size == 1, "the sections of the middle act")
    for page in [
      index.page_of_uses("toll", uses, 1, 2),
      index.page_of_uses("toll", 0, 1, 2, :years(Years { first: 1901 })),
      index.page_of_uses("toll", 0, 10, 2, :act(1)),
    ] {
      check(page.uses.map(it => it.act) == [1], "the page of the middle act")
    }

    check(index.page_of_uses("toll", 0, 0, 2).total == 2 * uses + 1, "the total alone")
  })
}

// Reading the section, the phrase or the context again for each use would take hours.
fn check_one_long_section() {
  index = one_act(["toll ".repeat(million)])
  for (length, context) in [(1, 1), (1, million), (million / 2, 1)] {
    (phrase, count) = ("toll ".repeat(length), million - length + 1)
    time = best_time(3, () => {
      page = index.page_of_uses(phrase, 0, million, context)
      check(page.total == count and page.uses.size == count, "the number of tolls")
      last = page.uses[count - 1]
      check(last.start == 5 * (count - 1) and last.end == 4_999_999, "the last toll")
      check(index.sections_using(phrase, 0) == [SectionHit { section: 0, count }], "its section")
    })

    check(time < 3s, "{length} words with a context of {context} took {time}")
  }
}

// So would taking the words off one at a time, or putting them on, or counting the use's
// characters.
fn check_widths_in_one_long_section() {
  index = one_act(["toll ".repeat(million)])
  narrow = index.page_of_uses("toll", 0, million, million, width: 20).uses
  check(shown(narrow[0]) == "[toll] toll toll toll…", "the first toll in 20 characters")
  check(shown(narrow[499_999]) == "…toll toll [toll] toll…", "the middle toll in 20 characters")
  for (length, width, allowed) in [
    (1, 20, 3s),
    (1, million, 15s),
    (million / 2, 3 * million, 15s),
  ] {
    (phrase, count) = ("toll ".repeat(length), million - length + 1)
    time = best_time(3, () => {
      uses = index.page_of_uses(phrase, 0, million, million, width: width).uses
      check(uses.size == count, "the number of tolls")
      check(uses.all(it => width - 5 < size_of(it) <= width), "filling {width} characters")
    })

    check(time < allowed, "{length} words with a width of {width} took {time}")
  }
}

fn size_of(use: Use) -> Int { use.before.text.size + use.text.size + use.after.text.size }

fn main() {
  check_skipping_is_free()
  check_other_acts_are_free()
  check_one_long_section()
  check_widths_in_one_long_section()
}
