// A records request and the agency's estimate of the work, as a data desk enters them.
import json { Json }
import ./amounts { Amount, Count, Time }
import ./entered

pub data Request {
  category: Text,
  quote: Amount? = none,
  parts: List<Part>,
  shared_searches: List<SharedSearch> = [],
}

// How much the requester wants a part. It guides a plan, and never changes a fee.
pub type Worth = Int where 1 <= it <= 100

// The work that only this part needs. Each key names one of the schedule's rates.
pub data Part {
  name: Text,
  search: Map<Text, Time> = Map(),
  review: Map<Text, Time> = Map(),
  pages: Map<Text, Count> = Map(),
  worth: Worth = 1,
}

// One search that serves all the parts that it names.
pub data SharedSearch { name: Text, parts: List<Text>, search: Map<Text, Time> }

pub Request is Json

// An unknown field is refused, since misspelled work would otherwise go unpriced.
pub fn Request.from_json(source: [u8]) -> Request fails json.Error {
  json.decode_strict<Request>(source)
}

// The request that's left when the named parts are withdrawn. If any is, the quote goes too, since
// it was for the whole request. So do any mistakes in those parts, which is why only a
// CheckedRequest calls this.
internal fn Request.without(self, names: [Text]) -> Request {
  claim entered.is_narrowed(self, names, result)

  searches = @shared_searches.filter(shared => shared.outlasts(names))
  Request {
    category: @category,
    quote: if names.is_empty() { @quote } else { none },
    parts: @parts.filter(part => not names.has(part.name)),
    shared_searches: searches.map(shared => shared.without(names)),
  }
}

// A search goes with the last of its parts. One that never had any stays, so that it's still
// refused as a mistake.
fn SharedSearch.outlasts(self, names: [Text]) -> Bool {
  @parts.is_empty() or @parts.any(part => not names.has(part))
}

fn SharedSearch.without(self, names: [Text]) -> SharedSearch {
  SharedSearch { ..self, parts: @parts.filter(part => not names.has(part)) }
}
