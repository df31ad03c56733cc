// What several test files share.
import ../request { Request }
import ../schedule { Schedule }

pub const example_schedule_json: Str = embed "../../examples/schedule.json"
pub const example_request_json: Str = embed "../../examples/request.json"

pub fn example_schedule() -> Schedule { Schedule.from_json(example_schedule_json) }

pub fn example_request() -> Request { Request.from_json(example_request_json) }

// What `attempt` fails with. The test fails if it doesn't.
pub fn failure_of<T, E>(attempt: fn() -> T fails E) -> E {
  _ = attempt() catch e { return e }
  panic("it was accepted")
}
