// Finds the shared searches that seem to be entered under each of their parts as well. That could
// be separate work, so it's only a warning.
import ./checked_request { CheckedRequest }
import ./entered
import ./request { Request, SharedSearch }

// Returns their names, in the request's order.
pub fn suspects(checked: CheckedRequest) -> List<Text> {
  claim result == entered.possible_double_entries(checked.request)

  var names = List<Text>()
  for at, shared in checked.request.shared_searches {
    if is_under_each(checked.request, shared, checked.search_parts[at]) { names.push(shared.name) }
  }

  names
}

// `parts` has the positions of the search's parts.
fn is_under_each(request: Request, shared: SharedSearch, parts: [Size]) -> Bool {
  proved require every at in parts { at < request.parts.size }
  proved require entered.are_same_parts(request, parts, shared.parts)

  claim result == entered.is_under_each_part(request.parts, shared)

  shared.search.any((_, time) => time.minutes > 0) and shared.search.all((grade, time) => {
    time.minutes == 0 or parts.all(at => request.parts[at].search.get(grade) == time)
  })
}
