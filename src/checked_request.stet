// Refuses a request's mistakes. All other work starts from a CheckedRequest, so none of it has to
// look for them again.
import unicode
import ./charge_index { ChargeIndex }
import ./entered
import ./estimate { Task }
import ./mistake { Mistake }
import ./request { Part, Request, SharedSearch }
import ./schedule { Schedule }
import ./tariff { Tariff, Work }

// A request with no mistakes, and what was learned of its names in checking it.
pub type CheckedRequest {
  pub readonly request: read Request,
  pub readonly tariff: Tariff,
  pub readonly search_parts: List<List<Size>>,  // the positions of each shared search's parts
  part_positions: Map<Str, Size>,
  index: ChargeIndex,
}
  claim entered.is_sound(@tariff.charges, @request.parts, @request.shared_searches)
  claim @index.charges == @tariff.charges
  claim are_positions_of(@request.parts, @part_positions)
  claim @search_parts.size == @request.shared_searches.size and every at, parts in @search_parts {
    are_parts_of(@request, @request.shared_searches[at], parts)
  }

spec fn are_positions_of(parts: [Part], positions: Map<Str, Size>) -> Bool {
  (every name, at in positions { at < parts.size and parts[at].name == name })
    and every part in parts { positions.has(part.name) }
}

spec fn are_parts_of(request: Request, shared: SharedSearch, parts: [Size]) -> Bool {
  not parts.is_empty()
    and (every at in parts { at < request.parts.size })
    and entered.are_same_parts(request, parts, shared.parts)
}

// Fails with a Mistake.
pub fn CheckedRequest.of(schedule: Schedule, request: Request) -> CheckedRequest {
  from request

  claim never panics
  claim if schedule.tariff_for(request.category) returns tariff
      and entered.is_sound(tariff.charges, request.parts, request.shared_searches) {
    succeeds and result.tariff == tariff and identical(result.request, request)
  } else {
    fails Mistake
  }

  tariff = schedule.tariff_for(request.category)
  index = ChargeIndex.of(tariff.charges)
  part_positions = check_parts(request.parts, index)
  search_parts = check_searches(request, index, part_positions)
  CheckedRequest { request, tariff, search_parts, part_positions, index }
}

// Returns each part's position, by its name.
fn check_parts(parts: [Part], index: ChargeIndex) -> Map<Str, Size> {
  from parts

  claim succeeds == entered.is_sound(index.charges, parts, [])
  claim if succeeds { are_positions_of(parts, result) }

  // Work that was entered twice would be charged twice. Names are compared by their words, so that
  // a stray space can't hide a repeat.
  var names = Set<List<Str>>(), positions = Map<Str, Size>()
  for at, part in parts {
    invariant entered.is_sound(index.charges, parts[..at], [])
    invariant every words: List<Text> {
      names.has(words) == any done in parts[..at] { unicode.words(done.name) == words }
    }

    if not names.add(unicode.words(part.name)) { fail Mistake.repeated_part(part.name) }
    check_rates(part.name, :search, part.search, index)
    check_rates(part.name, :review, part.review, index)
    check_rates(part.name, :copying, part.pages, index)
    positions[part.name] = at
  }

  positions
}

// Returns the positions of each search's parts.
fn check_searches(
  request: Request,
  index: ChargeIndex,
  positions: Map<Str, Size>,
) -> List<List<Size>> {
  proved require entered.is_sound(index.charges, request.parts, [])
  proved require are_positions_of(request.parts, positions)

  claim succeeds == entered.is_sound(index.charges, request.parts, request.shared_searches)
  claim if succeeds {
    result.size == request.shared_searches.size
      and every at, parts in result { are_parts_of(request, request.shared_searches[at], parts) }
  }

  searches = request.shared_searches
  var names = Set<List<Str>>(), search_parts = List<List<Size>>()
  for at, shared in searches {
    invariant entered.is_sound(index.charges, request.parts, searches[..at])
    invariant search_parts.size == at
      and every done, parts in search_parts { are_parts_of(request, searches[done], parts) }
    invariant every words: List<Text> {
      names.has(words) == any done in searches[..at] { unicode.words(done.name) == words }
    }

    if not names.add(unicode.words(shared.name)) { fail Mistake.repeated_search(shared.name) }
    refuse_repeats(shared)
    parts = find_parts(shared, positions)
    prove are_parts_of(request, shared, parts)
    check_rates(shared.name, :search, shared.search, index)
    search_parts.push(parts)
  }

  search_parts
}

fn check_rates<Units>(owner: Str, work: Work, by_rate: Map<Text, Units>, index: ChargeIndex) {
  claim succeeds == every rate, _ in by_rate { entered.has_charge(index.charges, work, rate) }

  for rate, _ in by_rate {
    if not index.has(work, rate) { fail Mistake.unknown_rate(owner, work, rate) }
  }
}

// A name that's repeated was likely meant to be another part's. Without that one, the repeated part
// could seem to save the whole search.
fn refuse_repeats(shared: SharedSearch) {
  claim succeeds == shared.parts.all_distinct(name => name)

  var named = Set<Str>()
  for at, part in shared.parts {
    invariant every name: Text { named.has(name) == shared.parts[..at].has(name) }

    if not named.add(part) { fail Mistake.part_named_twice(shared.name, part) }
  }
}

fn find_parts(shared: SharedSearch, positions: Map<Str, Size>) -> List<Size> {
  spec names = shared.parts

  claim succeeds == (not names.is_empty() and every name in names { positions.has(name) })
  claim if succeeds {
    result.size == names.size and every at, name in names { positions.get(name) == result[at] }
  }

  if shared.parts.is_empty() { fail Mistake.search_without_parts(shared.name) }
  shared.parts.map(part => positions.get(part) else fail Mistake.unknown_part(shared.name, part))
}

pub fn CheckedRequest.has_part(self, name: Str) -> Bool {
  claim result == entered.has_part(@request.parts, name)

  @part_positions.has(name)
}

pub data NoSuchPart { name: Text }

pub NoSuchPart is Shown {
  fn text(self) -> Text { "there's no part \"{@name}\" to leave out" }
}

// The request that's left when the named parts are withdrawn.
pub fn CheckedRequest.without(self, names: [Text]) -> Request {
  claim succeeds == every name in names { entered.has_part(@request.parts, name) }
  claim if succeeds { entered.is_narrowed(@request, names, result) }

  for name in names {
    if not @has_part(name) { fail NoSuchPart { name } }
  }

  @request.without(names)
}

// Lists each piece of work once, with the charge that it falls under and the parts that need it.
pub fn CheckedRequest.tasks(self) -> List<Task> {
  spec charges = @tariff.charges
  spec parts = @request.parts
  spec searches = @request.shared_searches

  claim never panics
  claim every task in result { task.fits(charges.size, parts.size) }
  claim entered.lists_the_work(result, charges, @request, parts, searches)

  var tasks = List<Task>()
  for at, part in @request.parts {
    invariant entered.lists_the_work(tasks, charges, @request, parts[..at], [])

    @index.add_labor(edit tasks, :search, part.search, [at])
    @index.add_labor(edit tasks, :review, part.review, [at])
    @index.add_copying(edit tasks, part.pages, [at])
  }

  for at, shared in @request.shared_searches {
    invariant entered.lists_the_work(tasks, charges, @request, parts, searches[..at])

    prove are_parts_of(@request, shared, @search_parts[at])
    prove entered.is_sound_search(charges, parts, shared)
    prove every positions: List<Int> {
      every names: List<Text> {
        if entered.are_same_parts(@request, positions, names) {
          entered.remains(shared, names)
            == any part in @search_parts[at] { not positions.has(part) }
        }
      }
    }

    @index.add_labor(edit tasks, :search, shared.search, @search_parts[at])
  }

  tasks
}
