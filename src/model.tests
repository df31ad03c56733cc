// A slow model of the library, which lists every minute and page one by one, and strikes out the
// free ones. It calls none of the library's code. tests/against_model.tests compares the two.
import ./amounts { Price, Usd }
import ./planner { Advice, DroppedPart, Plan, Share }
import ./schedule { FreeFirst }
import ./tariff { BulkPrice, Direction, Work }

// There are few names, so that work often overlaps.
pub type Grade = a | b | c
pub type Topic = emails | texts | memos | logs | maps
pub type Units = Int where 0 <= it <= 60

// Two grades often have the same price, and some prices come to fractions of a cent.
pub table Level | price: Price {
  unpaid        | 0
  slight        | 0.125
  low           | 7
  high          | 45.55
}

const max_from = 90

// A bulk price, as a share of the ordinary one. A kind of copy that costs nothing can't have one.
pub data Offer { from: Int where 1 <= it <= max_from, percent: Int where 1 <= it <= 99 }

pub data Terms {
  hourly: [Level; 3],
  per_page: [Level; 3],
  offers: [Offer?; 3],
  step: Int where 1 <= it <= 30,
  direction: Direction,
  free_first: FreeFirst,
  threshold_cents: Int where 0 <= it <= 3000,
  pays_for: [Bool; 3],
  free_time_covers: [Bool; 2],
  free_minutes: Units,
  free_pages: Units,
}

pub type Job = own(Topic, Work, Grade, Units) | common(Topic, List<Topic>, Grade, Units)

// One minute or one page.
pub data Unit { work: Work, grade: Grade }

fn Terms.price(self, unit: Unit) -> Int {
  levels = if unit.work is :copying { @per_page } else { @hourly }
  levels[Int(unit.grade)].price.units
}

pub fn Terms.bulk(self, grade: Grade) -> BulkPrice? {
  offer = try @offers[Int(grade)]
  ordinary = @price(Unit { work: :copying, grade })
  if ordinary == 0 { return none }
  BulkPrice { from: offer.from, price: Price.units(ordinary * offer.percent / 100) }
}

pub fn units_to_do(jobs: [Job], remaining: [Topic]) -> List<Unit> {
  var units = List<Unit>()
  for job in jobs {
    match job {
      :own(topic, work, grade, count) => if remaining.has(topic) {
        units.grow_by(count, Unit { work, grade })
      }
      :common(first, others, grade, count) => {
        if remaining.any(topic => topic == first or others.has(topic)) {
          units.grow_by(count, Unit { work: :search, grade })
        }
      }
    }
  }

  units
}

fn strike_out(edit units: List<Unit>, terms: Terms, allowance: Int, covered: [Work]) {
  sign = if terms.free_first is :highest_rate { -1 } else { 1 }
  units.sort_by(unit => (sign * terms.price(unit), Int(unit.work), Int(unit.grade)))
  for _ in 0..allowance {
    next = units.find_where(unit => covered.has(unit.work) and terms.price(unit) > 0)
    if next is some(at) { _ = units.remove(at) }
  }
}

fn rounded(terms: Terms, minutes: Int) -> Int {
  var below = minutes, above = minutes
  while below % terms.step != 0 { below -= 1 }
  while above % terms.step != 0 { above += 1 }
  match terms.direction {
    :up => above
    :down => below
    :nearest => if minutes - below < above - minutes { below } else { above }
  }
}

// The higher fee is for just the pages that were ordered, so a short order is at the ordinary
// price.
fn higher_copying_cents(terms: Terms, grade: Grade, pages: Int) -> Int {
  price = if terms.bulk(grade) is some(bulk) and pages >= bulk.from {
    bulk.price.units
  } else {
    terms.price(Unit { work: :copying, grade })
  }

  (pages * price + 50) / 100
}

// Dropping a part never raises the lower fee, so pages cost no more than any larger order would.
fn lower_copying_cents(terms: Terms, grade: Grade, pages: Int) -> Int {
  var least = higher_copying_cents(terms, grade, pages)
  for more in pages..=max_from { least = min(least, higher_copying_cents(terms, grade, more)) }
  least
}

pub fn chosen(flags: [Bool]) -> List<Work> { Work.all.filter(work => flags.get(Int(work)) == true) }

fn after_waiver(terms: Terms, cents: Int) -> Usd {
  Usd.units(if cents < terms.threshold_cents { 0 } else { cents })
}

pub data Fees { lower: Usd, higher: Usd }

pub fn fees(terms: Terms, jobs: [Job], remaining: [Topic]) -> Fees {
  var units = units_to_do(jobs, remaining).filter(unit => terms.pays_for[Int(unit.work)])
  strike_out(edit units, terms, terms.free_minutes, chosen(terms.free_time_covers))
  strike_out(edit units, terms, terms.free_pages, [:copying])

  var labor = 0, lower_copying = 0, higher_copying = 0
  for work in Work.all {
    for grade in Grade.all {
      count = units.count(unit => unit == Unit { work, grade })
      if work is :copying {
        lower_copying += lower_copying_cents(terms, grade, count)
        higher_copying += higher_copying_cents(terms, grade, count)
      } else {
        labor += (rounded(terms, count) * terms.price(Unit { work, grade }) + 3000) / 6000
      }
    }
  }

  Fees {
    lower: after_waiver(terms, labor + lower_copying),
    higher: after_waiver(terms, labor + higher_copying),
  }
}

// How the fees should be printed.
pub fn Fees.printed(self) -> Text {
  shown: List<Usd> = if @higher == @lower { [@lower] } else { [@lower, @higher] }
  shown.map(fee => "${fee.text().with_commas()}").join(" or ")
}

// Names are short and mostly white space, so that they often differ in nothing else.
pub table Glyph  | spelling: Str | is_space: Bool {
  small          | "a"           | false
  capital        | "A"           | false
  space          | " "           | true
  tab            | "\t"          | true
  line_break     | "\n"          | true
  no_break_space | "\u{a0}"      | true
  narrow_space   | "\u{202f}"    | true
}

pub type Name = List<Glyph> where it.size <= 5

// The name with no white space at its ends, and one space for each run of it inside.
pub fn tidied(name: Name) -> Text {
  var text = "", is_after_space = false
  for glyph in name {
    if not glyph.is_space {
      if is_after_space and not text.is_empty() { text.add(" ") }
      text.add(glyph.spelling)
    }

    is_after_space = glyph.is_space
  }

  text
}

// Every set of topics. Of any two, the one that has the first topic on which they differ is first.
fn all_selections() -> List<List<Topic>> {
  var selections: List<List<Topic>> = [[]]
  for topic in Topic.all.reversed() {
    selections = selections.map(rest => [topic] + rest) + selections
  }

  selections
}

// Worths are few, so that plans often tie.
pub type Wish = Int where 1 <= it <= 3

pub fn advice(terms: Terms, jobs: [Job], wishes: [Wish], budget: Usd, keep: [Topic]) -> Advice {
  allowed = all_selections()
    .filter(kept => keep.all(topic => kept.has(topic)) and fees(terms, jobs, kept).lower <= budget)

  ranked = allowed.sorted_by(
    kept => (-kept.sum(topic => wishes[Int(topic)]), fees(terms, jobs, kept).lower)
  )

  kept = ranked.first() else {
    to_keep = fees(terms, jobs, keep)
    return :no_plan(to_keep.lower, :exactly(to_keep.higher))
  }

  planned = fees(terms, jobs, kept)
  :plan(Plan {
    fee: planned.lower,
    higher_fee: :exactly(planned.higher),
    parts: Share { kept: kept.size, total: Topic.all.size },
    worth: Share { kept: kept.sum(topic => wishes[Int(topic)]), total: wishes.sum() },
    dropped: Topic.all.filter(topic => not kept.has(topic)).map(topic => {
      put_back = fees(terms, jobs, kept + [topic])
      DroppedPart {
        part: topic.name,
        worth: wishes[Int(topic)],
        fee_if_put_back: put_back.lower,
        higher_fee_if_put_back: :exactly(put_back.higher),
      }
    }),
  })
}
