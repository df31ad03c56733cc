// A records request and the agency's estimate of the work, as a data desk enters them.
import json { Json }
import ./amounts { Amount, Count, Time }
import ./estimate { Task }
import ./tariff { Charge, Work }

pub data Request {
  category: Text,
  quote: Amount? = none,
  parts: List<Part>,
  shared_searches: List<SharedSearch> = [],
}

// The work that only this part needs. Each key names one of the schedule's rates.
pub data Part {
  name: Text,
  search: Map<Text, Time> = Map(),
  review: Map<Text, Time> = Map(),
  pages: Map<Text, Count> = Map(),
}

// One search that serves all the parts that it names.
pub data SharedSearch { name: Text, parts: List<Text>, search: Map<Text, Time> }

pub Request is Json

// An unknown field is refused, since misspelled work would otherwise go unpriced.
pub fn Request.from_json(source: [u8]) -> Request { json.decode_strict<Request>(source) }

// A request that contradicts itself or the schedule. `owner` is a part or a shared search.
pub type Mistake =
  | unknown_category(name: Text)
  | unknown_rate(owner: Text, work: Work, rate: Text)
  | unknown_part(search: Text, part: Text)
  | search_without_parts(search: Text)
  | repeated_part(name: Text)
  | repeated_search(name: Text)

pub Mistake is Shown {
  fn text(self) -> Text {
    match self {
      :unknown_category(name) => "the schedule has no category \"{name}\""
      :unknown_rate(owner, work, rate) => {
        kind = if work.is_labor { "hourly" } else { "page" }
        "the schedule has no {kind} rate \"{rate}\", which \"{owner}\" uses for {work.name}"
      }
      :unknown_part(search, part) => "the search \"{search}\" names \"{part}\", which isn't a part"
      :search_without_parts(search) => "the search \"{search}\" names no parts"
      :repeated_part(name) => "two parts are named \"{name}\""
      :repeated_search(name) => "two shared searches are named \"{name}\""
    }
  }
}

pub data NoSuchPart { name: Text }

pub NoSuchPart is Shown {
  fn text(self) -> Text { "there's no part \"{@name}\" to leave out" }
}

// The request that's left when the named parts are withdrawn. If any is, the quote goes too, since
// it was for the whole request. So do any mistakes in those parts, which is why other modules call
// `fee_check.narrow`.
pub fn Request.without(self, names: [Text]) -> Request {
  for name in names {
    if not @parts.any(part => part.name == name) { fail NoSuchPart { name } }
  }

  Request {
    category: @category,
    quote: if names.is_empty() { @quote } else { none },
    parts: @parts.filter(part => not names.has(part.name)),
    shared_searches: @shared_searches.filter_map(shared => shared.without(names)),
  }
}

// Returns none if the last of its parts is withdrawn. A search that never had any stays, so that
// it's still refused as a mistake.
fn SharedSearch.without(self, names: [Text]) -> SharedSearch? {
  parts = @parts.filter(part => not names.has(part))
  if parts.is_empty() and not @parts.is_empty() { return none }
  SharedSearch { ..self, parts }
}

// Lists each piece of work once, with the charge that it falls under and the parts that need it.
pub fn Request.tasks(self, charges: [Charge]) -> List<Task> {
  var list = TaskList.new(charges), part_positions = Map<Text, Size>()
  for at, part in @parts {
    if part_positions.has(part.name) { fail Mistake.repeated_part(part.name) }
    part_positions[part.name] = at
    for rate, time in part.search { list.add(part.name, :search, rate, time.minutes, [at]) }
    for rate, time in part.review { list.add(part.name, :review, rate, time.minutes, [at]) }
    for rate, pages in part.pages { list.add(part.name, :copying, rate, pages, [at]) }
  }

  var search_names = Set<Text>()
  for shared in @shared_searches {
    // A search that was entered twice would be charged twice.
    if search_names.has(shared.name) { fail Mistake.repeated_search(shared.name) }
    search_names.add(shared.name)
    parts = shared.find_parts(part_positions)
    for rate, time in shared.search { list.add(shared.name, :search, rate, time.minutes, parts) }
  }

  list.tasks
}

fn SharedSearch.find_parts(self, positions: Map<Text, Size>) -> List<Size> {
  if @parts.is_empty() { fail Mistake.search_without_parts(@name) }
  @parts.map(part => positions.get(part) else fail Mistake.unknown_part(@name, part))
}

type TaskList { charge_positions: Map<(Work, Text), Size>, tasks: List<Task> = [] }

fn TaskList.new(charges: [Charge]) -> TaskList {
  var charge_positions = Map<(Work, Text), Size>()
  for at, charge in charges { charge_positions[(charge.work, charge.rate)] = at }
  TaskList { charge_positions }
}

fn TaskList.add(edit self, owner: Str, work: Work, rate: Str, units: Count, parts: [Size]) {
  charge = @charge_positions.get((work, rate)) else fail Mistake.unknown_rate(owner, work, rate)
  @tasks.push(Task { charge, units, parts })
}
