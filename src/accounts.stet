// What it means for a station's reports to agree with its queues. This is all for proofs: a new
// station balances, and every change keeps it so. It isn't a claim on the type, since that would go
// through all of the history each time that a station is loaded.
import ./passes { Pass, Report }
import ./queues { Queue }
import ./station { Station }

pub spec fn balance(state: Station) -> Bool {
  has_unused_names(state.current, state.upcoming, state.reports.keys())
    and agree(state.reports.values(), state.queues)
}

// No pass that's yet to end has the name of a report, or of another such pass.
spec fn has_unused_names(current: Pass?, upcoming: [Pass], reported: [Text]) -> Bool {
  (if current is some(pass) { not reported.has(pass.name) } else { true })
    and every i, pass in upcoming {
      not reported.has(pass.name)
        and current?.name != pass.name
        and every earlier in 0..i { upcoming[earlier].name != pass.name }
    }
}

// Each queue has a name of its own, and its own row in the reports. Those rows, end to end, list
// the products that it has finished and add up to the bytes that it has sent, apart from the
// current pass.
spec fn agree(reports: [Report], all: [Queue]) -> Bool {
  (every report in reports { has_rows_for(report, all) }) and every i, queue in all {
    (every earlier in 0..i { all[earlier].name != queue.name })
      and downlinked(reports, i) == queue.ends.keys()[..queue.reported_products]
      and sent(reports, i) == queue.reported_bytes
  }
}

spec fn has_rows_for(report: Report, all: [Queue]) -> Bool {
  report.queues.size <= all.size and every i, row in report.queues { row.queue == all[i].name }
}

spec fn sent(reports: [Report], queue: Int) -> Int {
  claim if reports.all(report => report.queues.size <= queue) { result == 0 }

  last = reports.last() else return 0
  sent(reports[..reports.size - 1], queue) + (last.queues.get(queue)?.sent else 0)
}

// All the products that the reports list for one queue, in order.
pub spec fn downlinked(reports: [Report], queue: Int) -> [Text] {
  claim if reports.all(report => report.queues.size <= queue) { result.size == 0 }

  last = reports.last() else return []
  earlier = downlinked(reports[..reports.size - 1], queue)
  if 0 <= queue < last.queues.size { earlier + last.queues[queue].downlinked } else { earlier }
}

// Between passes, the reports and then the list of what's waiting name each product just once.
pub proof fn every_product_is_in_one_place(state: Station, at: Int, waiting: [queues.Product]) {
  require balance(state) and state.current is none and 0 <= at < state.queues.size
  require waiting == state.queues[at].waiting()

  spec added = state.queues[at].ends.keys()
  spec reported = downlinked(state.reports.values(), at)
  claim reported.size + waiting.size == added.size and reported.is_prefix_of(added)
  claim every i, product in waiting { product.name == added[reported.size + i] }
  claim every i in 0..added.size {
    every earlier in 0..i { added[earlier] != added[i] }
  }

  spec queue = state.queues[at]
  prove queue.sent_this_pass() == 0
  spec first = added.size - waiting.size
  prove if first < added.size { queue.ends.value_at(first) > queue.sent }
}
