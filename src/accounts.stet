// What it means for a station's reports to agree with its queues. This is all for proofs: a new
// station balances, and every change keeps it so. It isn't a claim on the type, since that would go
// through all of the history each time that a station is loaded.
import ./ledger { Piece }
import ./passes { Pass, Report }
import ./queues { Queue }
import ./station { Station }

pub spec fn balance(state: Station) -> Bool {
  has_unused_names(state.current, state.upcoming, state.reports.keys())
    and reports_match_queues(state.reports.values(), state.queues)
}

// No pass that's yet to end has the name of a report, or of another such pass.
spec fn has_unused_names(current: Pass?, upcoming: [Pass], reported: [Text]) -> Bool {
  (if current is some(pass) { not reported.has(pass.name) } else { true })
    and every i, pass in upcoming {
      not reported.has(pass.name)
        and current?.name != pass.name
        and every earlier in 0..i { upcoming[earlier].name != pass.name }
    }
}

// Each queue has a name of its own, and its own row in the reports. What a row says was sent is
// what the queue's ledger has for that pass.
spec fn reports_match_queues(reports: [Report], all: [Queue]) -> Bool {
  (every report in reports { has_rows_for(report, all) }) and every i, queue in all {
    (every earlier in 0..i { all[earlier].name != queue.name })
      and queues.adds_up(queue)
      and (every piece in queue.ledger.pieces { piece.pass < reports.size })
      and every pass, report in reports {
        (report.queues.get(i)?.sent else 0) == ledger.carried_by(queue.ledger.pieces, pass)
      }
  }
}

spec fn has_rows_for(report: Report, all: [Queue]) -> Bool {
  report.queues.size <= all.size and every i, row in report.queues { row.queue == all[i].name }
}

// Once a product has been freed, no byte of it is left that could still be lost or sent.
pub proof fn a_freed_product_is_safe(state: Station, at: Int, freed: Piece) {
  require balance(state) and 0 <= at < state.queues.size
  require state.queues[at].ledger.pieces.has(freed) and freed.fate == :freed

  spec queue = state.queues[at]
  claim queue.stock.products.value_at(freed.product).waiting == 0
  claim not queue.ledger.carrying.has(freed.product)
  claim every piece in queue.ledger.pieces {
    piece.product != freed.product or piece.fate != :unconfirmed
  }

  prove queues.adds_up(queue) and ledger.times_freed(queue.ledger.pieces, freed.product) > 0
  ledger.nothing_is_left(queue.ledger, freed.product)
}
