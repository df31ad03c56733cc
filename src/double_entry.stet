// Finds the shared searches that seem to be entered under each of their parts as well. That could
// be separate work, so it's only a warning.
import ./entered
import ./request { Request, SharedSearch }

// Returns their names, in the request's order.
pub fn suspects(request: Request) -> List<Text> {
  proved require request.parts.all_distinct(part => part.name)
  proved require every shared in request.shared_searches {
    not shared.parts.is_empty()
      and every name in shared.parts { entered.has_part(request.parts, name) }
  }

  claim succeeds and result == entered.possible_double_entries(request)

  positions = request.part_positions()
  var names = List<Text>()
  for shared in request.shared_searches {
    parts = shared.find_parts(positions)
    if is_under_each(request, shared, parts) { names.push(shared.name) }
  }

  names
}

// `parts` has the positions of the search's parts.
fn is_under_each(request: Request, shared: SharedSearch, parts: [Size]) -> Bool {
  proved require every at in parts { at < request.parts.size }
  proved require entered.are_same_parts(request, parts, shared.parts)

  claim result == entered.is_under_each_part(request.parts, shared)

  shared.search.any((_, time) => time.minutes > 0) and shared.search.all((grade, time) => {
    time.minutes == 0 or parts.all(at => request.parts[at].search.get(grade) == time)
  })
}
