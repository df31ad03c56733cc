// What a requester can count on, proved of the library's own entry points, for any schedule and
// request. Nothing here runs.
import ./entered { is_narrowed, is_sound, remains, shared_units, total_units, workload }
import ./fee_check { Omission, check, narrow }
import ./laws
import ./request { Request }
import ./rules
import ./schedule { Schedule }
import ./tariff { Charge, Tariff, Work }

// The price shown without a part is the fee for the request with that part withdrawn.
pub proof fn omission_is_as_if_never_asked(
  schedule: Schedule,
  request: Request,
  omission: Omission,
) {
  require check(schedule, request) returns findings and findings.omissions.has(omission)

  claim check(schedule, narrow(schedule, request, [omission.part])).bill.fee == omission.fee

  if schedule.tariff_for(request.category) is some(tariff)
      and narrow(schedule, request, [omission.part]) returns narrowed {
    narrowing_is_omitting(tariff, request, [omission.part], narrowed)
  }
}

// Whichever parts are withdrawn, what's left is accepted too, and costs no more.
pub proof fn narrowing_never_costs_more(schedule: Schedule, request: Request, names: [Text]) {
  require check(schedule, request) returns _
  require every name in names { entered.has_part(request.parts, name) }

  claim check(schedule, narrow(schedule, request, names)).bill.fee
    <= check(schedule, request).bill.fee

  if schedule.tariff_for(request.category) is some(tariff)
      and narrow(schedule, request, names) returns narrowed {
    narrowing_is_omitting(tariff, request, names, narrowed)
  }
}

proof fn narrowing_is_omitting(tariff: Tariff, request: Request, names: [Text], narrowed: Request) {
  require is_narrowed(request, names, narrowed)
  require is_sound(tariff.charges, request.parts, request.shared_searches)
  require rules.fits(tariff, workload(tariff, request, []))

  claim is_sound(tariff.charges, narrowed.parts, narrowed.shared_searches)
  claim workload(tariff, narrowed, []) == workload(tariff, request, names)
  claim rules.fits(tariff, workload(tariff, narrowed, []))
  claim entered.fee_without(tariff, narrowed, []) <= entered.fee_without(tariff, request, [])

  narrowing_adds_no_mistake(tariff.charges, request, names, narrowed)
  spec less = workload(tariff, narrowed, [])
  spec more = workload(tariff, request, [])
  prove every at, charge in tariff.charges {
    less[at] == workload(tariff, request, names)[at] and 0 <= less[at] <= more[at]
  } by {
    narrowing_leaves_the_rest(request, names, narrowed, charge.work, charge.rate)
  }

  laws.less_work_fits(tariff, less, more)
  laws.less_work_never_costs_more(tariff, less, more)
}

proof fn narrowing_adds_no_mistake(
  charges: [Charge],
  request: Request,
  names: [Text],
  narrowed: Request,
) {
  require is_narrowed(request, names, narrowed)
  require is_sound(charges, request.parts, request.shared_searches)

  claim is_sound(charges, narrowed.parts, narrowed.shared_searches)
}

proof fn narrowing_leaves_the_rest(
  request: Request,
  names: [Text],
  narrowed: Request,
  work: Work,
  rate: Text,
) {
  require is_narrowed(request, names, narrowed)

  spec left = total_units(narrowed.parts, narrowed.shared_searches, [], work, rate)
  claim left == total_units(request.parts, request.shared_searches, names, work, rate)
  claim 0 <= left <= total_units(request.parts, request.shared_searches, [], work, rate)

  spec kept =
    request.shared_searches.filter(shared => shared.parts.is_empty() or remains(shared, names))
  prove every at, shared in narrowed.shared_searches {
    remains(shared, []) == remains(kept[at], names)
  }

  prove narrowed.shared_searches.map(shared => if remains(shared, []) {
    shared_units(shared, work, rate)
  } else {
    0
  })
    == kept.map(shared => if remains(shared, names) { shared_units(shared, work, rate) } else { 0 })
  prove total_units([], narrowed.shared_searches, [], work, rate)
    == total_units([], kept, names, work, rate)
  prove total_units([], kept, names, work, rate)
    == total_units([], request.shared_searches, names, work, rate)
  prove total_units(narrowed.parts, [], [], work, rate)
    == total_units(request.parts, [], names, work, rate)
}
