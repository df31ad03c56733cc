// Why a request is refused before it's priced.
import ./tariff { Work }

// A request that contradicts itself or the schedule, or a schedule that was built in code and
// contradicts itself. `owner` is a part or a shared search.
pub type Mistake =
  | unknown_category(name: Text)
  | unknown_rate(owner: Text, work: Work, rate: Text)
  | unknown_part(search: Text, part: Text)
  | search_without_parts(search: Text)
  | part_named_twice(search: Text, part: Text)
  | repeated_part(name: Text)
  | repeated_search(name: Text)
  | wrong_bulk_price(kind: Text)

pub Mistake is Shown {
  fn text(self) -> Text {
    match self {
      :unknown_category(name) => "the schedule has no category \"{name}\""
      :unknown_rate(owner, work, rate) => {
        kind = if work.is_labor { "hourly" } else { "page" }
        "the schedule has no {kind} rate \"{rate}\", which \"{owner}\" uses for {work.name}"
      }
      :unknown_part(search, part) => "the search \"{search}\" names \"{part}\", which isn't a part"
      :search_without_parts(search) => "the search \"{search}\" names no parts"
      :part_named_twice(search, part) => "the search \"{search}\" names \"{part}\" twice"
      :repeated_part(name) => "two parts are named \"{name}\""
      :repeated_search(name) => "two shared searches are named \"{name}\""
      :wrong_bulk_price(kind) => "the bulk price for \"{kind}\" isn't below a page rate for it"
    }
  }
}
