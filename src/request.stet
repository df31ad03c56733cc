// A records request and the agency's estimate of the work, as a data desk enters them.
import json { Json }
import unicode
import ./amounts { Amount, Count, Time }
import ./entered
import ./estimate { Task }
import ./mistake { Mistake }
import ./rules
import ./tariff { Charge, Work }

pub data Request {
  category: Text,
  quote: Amount? = none,
  parts: List<Part>,
  shared_searches: List<SharedSearch> = [],
}

// How much the requester wants a part. It guides a plan, and never changes a fee.
pub type Worth = Int where 1 <= it <= 100

// The work that only this part needs. Each key names one of the schedule's rates.
pub data Part {
  name: Text,
  search: Map<Text, Time> = Map(),
  review: Map<Text, Time> = Map(),
  pages: Map<Text, Count> = Map(),
  worth: Worth = 1,
}

// One search that serves all the parts that it names.
pub data SharedSearch { name: Text, parts: List<Text>, search: Map<Text, Time> }

pub Request is Json

// An unknown field is refused, since misspelled work would otherwise go unpriced.
pub fn Request.from_json(source: [u8]) -> Request fails json.Error {
  json.decode_strict<Request>(source)
}

pub data NoSuchPart { name: Text }

pub NoSuchPart is Shown {
  fn text(self) -> Text { "there's no part \"{@name}\" to leave out" }
}

// The request that's left when the named parts are withdrawn. If any is, the quote goes too, since
// it was for the whole request. So do any mistakes in those parts, which is why other modules call
// `fee_check.narrow`.
internal fn Request.without(self, names: [Text]) -> Request {
  claim succeeds == every name in names { entered.has_part(@parts, name) }
  claim if succeeds { entered.is_narrowed(self, names, result) }

  for name in names {
    if not @parts.any(part => part.name == name) { fail NoSuchPart { name } }
  }

  searches = @shared_searches.filter(shared => shared.outlasts(names))
  Request {
    category: @category,
    quote: if names.is_empty() { @quote } else { none },
    parts: @parts.filter(part => not names.has(part.name)),
    shared_searches: searches.map(shared => shared.without(names)),
  }
}

// A search goes with the last of its parts. One that never had any stays, so that it's still
// refused as a mistake.
fn SharedSearch.outlasts(self, names: [Text]) -> Bool {
  @parts.is_empty() or @parts.any(part => not names.has(part))
}

fn SharedSearch.without(self, names: [Text]) -> SharedSearch {
  SharedSearch { ..self, parts: @parts.filter(part => not names.has(part)) }
}

// Lists each piece of work once, with the charge that it falls under and the parts that need it.
internal fn Request.tasks(self, charges: [Charge]) -> List<Task> {
  proved require entered.has_no_repeats(charges)

  claim succeeds == entered.is_sound(charges, @parts, @shared_searches)
  claim if succeeds {
    every task in result { task.fits(charges.size, @parts.size) }
  }

  claim if succeeds {
    entered.lists_the_work(result, charges, self, @parts, @shared_searches)
  }

  index = ChargeIndex.of(charges)
  var tasks = List<Task>(), part_positions = Map<Text, Size>()

  // Work that was entered twice would be charged twice. Names are compared by their words, so that
  // a stray space can't hide a repeat.
  var part_names = Set<List<Str>>()
  for at, part in @parts {
    invariant entered.is_sound(charges, @parts[..at], [])
    invariant every name, position in part_positions {
      position < at and @parts[position].name == name
    }

    invariant every words: List<Text> {
      part_names.has(words) == any done in @parts[..at] { unicode.words(done.name) == words }
    }

    invariant every done in @parts[..at] { part_positions.has(done.name) }
    invariant every task in tasks { task.fits(charges.size, @parts.size) }
    invariant entered.lists_the_work(tasks, charges, self, @parts[..at], [])

    if not part_names.add(unicode.words(part.name)) { fail Mistake.repeated_part(part.name) }
    part_positions[part.name] = at
    index.add_labor(edit tasks, part.name, :search, part.search, [at])
    index.add_labor(edit tasks, part.name, :review, part.review, [at])
    index.add_copying(edit tasks, part.name, part.pages, [at])
  }

  var search_names = Set<List<Str>>()
  for at, shared in @shared_searches {
    invariant entered.is_sound(charges, @parts, @shared_searches[..at])
    invariant every words: List<Text> {
      search_names.has(words)
        == any done in @shared_searches[..at] { unicode.words(done.name) == words }
    }

    invariant every task in tasks { task.fits(charges.size, @parts.size) }
    invariant entered.lists_the_work(tasks, charges, self, @parts, @shared_searches[..at])

    if not search_names.add(unicode.words(shared.name)) {
      fail Mistake.repeated_search(shared.name)
    }

    shared.refuse_repeats()
    parts = shared.find_parts(part_positions)
    index.add_labor(edit tasks, shared.name, :search, shared.search, parts)
  }

  tasks
}

// Where each part is in the request, by its name.
internal fn Request.part_positions(self) -> Map<Text, Size> {
  claim every name, at in result { at < @parts.size and @parts[at].name == name }
  claim every part in @parts { result.has(part.name) }

  var positions = Map<Text, Size>()
  for at, part in @parts { positions[part.name] = at }
  positions
}

// A name that's repeated was likely meant to be another part's. Without that one, the repeated part
// could seem to save the whole search.
fn SharedSearch.refuse_repeats(self) {
  claim succeeds == @parts.all_distinct(name => name)

  var named = Set<Str>()
  for at, part in @parts {
    invariant every name: Text { named.has(name) == @parts[..at].has(name) }

    if not named.add(part) { fail Mistake.part_named_twice(@name, part) }
  }
}

internal fn SharedSearch.find_parts(self, positions: Map<Text, Size>) -> List<Size> {
  claim succeeds == (not @parts.is_empty() and every name in @parts { positions.has(name) })
  claim if succeeds {
    result.size == @parts.size and every at, name in @parts { positions.get(name) == result[at] }
  }

  if @parts.is_empty() { fail Mistake.search_without_parts(@name) }
  @parts.map(part => positions.get(part) else fail Mistake.unknown_part(@name, part))
}

// Where each kind of work at each rate is in a tariff's charges.
type ChargeIndex { positions: Map<(Work, Text), Size>, charges: ProofOnly<List<Charge>> }
  claim entered.has_no_repeats(@charges)
  claim every key, at in @positions {
    at < @charges.size and (@charges[at].work, @charges[at].rate) == key
  }
  claim every charge in @charges { @positions.has((charge.work, charge.rate)) }

fn ChargeIndex.of(charges: [Charge]) -> ChargeIndex {
  proved require entered.has_no_repeats(charges)

  claim result.charges == charges

  var positions = Map<(Work, Text), Size>()
  for at, charge in charges { positions[(charge.work, charge.rate)] = at }
  ChargeIndex { positions, charges: proof_only(charges) }
}

fn ChargeIndex.find(self, owner: Str, work: Work, rate: Str) -> Size {
  @positions.get((work, rate)) else fail Mistake.unknown_rate(owner, work, rate)
}

// Adds a task for each rate, which all of `parts` need.
fn ChargeIndex.add_labor(
  self,
  edit tasks: List<Task>,
  owner: Str,
  work: Work,
  times: Map<Text, Time>,
  parts: [Size],
) {
  claim succeeds == every rate, _ in times { entered.has_charge(@charges, work, rate) }
  claim every task in tasks {
    (old tasks).has(task) or (task.charge < @charges.size and task.parts == parts)
  }

  claim if succeeds {
    every at, charge in @charges {
      minutes = if charge.work == work { times.get(charge.rate)?.minutes else 0 } else { 0 }
      grows_by(old tasks, tasks, at, minutes, parts)
    }
  }

  for rate, time in times {
    tasks.push(Task { charge: @find(owner, work, rate), units: time.minutes, parts })
  }
}

fn ChargeIndex.add_copying(
  self,
  edit tasks: List<Task>,
  owner: Str,
  pages: Map<Text, Count>,
  parts: [Size],
) {
  claim succeeds == every rate, _ in pages { entered.has_charge(@charges, :copying, rate) }
  claim every task in tasks {
    (old tasks).has(task) or (task.charge < @charges.size and task.parts == parts)
  }

  claim if succeeds {
    every at, charge in @charges {
      copies = if charge.work is :copying { pages.get(charge.rate) else 0 } else { 0 }
      grows_by(old tasks, tasks, at, copies, parts)
    }
  }

  for rate, units in pages {
    tasks.push(Task { charge: @find(owner, :copying, rate), units, parts })
  }
}

// A charge has `units` more work than before, for as long as any of `parts` remains.
spec fn grows_by(before: [Task], after: [Task], charge: Int, units: Int, parts: [Size]) -> Bool {
  every omitted: List<Int> {
    added = if any part in parts { not omitted.has(part) } { units } else { 0 }
    rules.needed_units(after, omitted, charge)
      == rules.needed_units(before, omitted, charge) + added
  }
}
