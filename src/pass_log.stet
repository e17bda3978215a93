// Logs what each pass was planned to do, and what it did. Sizes are in bytes.
import logging
import ./passes { Report }
import ./station { Plan }

pub fn began(plan: Plan) {
  pass = plan.pass.name
  logging.log(:info, "pass began", [("pass", "{pass}")], [("capacity", plan.pass.capacity)])
  for each in plan.allocations {
    logging.log(:info, "planned", about(pass, each.queue), [("bytes", each.bytes)])
  }
}

pub fn ended(report: Report) {
  pass = report.pass.name
  logging.log(
    if report.outcome == :complete { :info } else { :warn },
    "pass ended",
    [("pass", "{pass}"), ("outcome", "{report.outcome.name}")],
    [("capacity", report.pass.capacity), ("sent", report.sent())],
  )

  // A missed pass allocates nothing, and brings no queue nearer to starving.
  if report.outcome == :missed { return }
  for summary in report.queues {
    logging.log(:info, "allocated", about(pass, summary.queue), [
      ("bytes", summary.sent),
      ("carryover", summary.carryover),
      ("held", summary.held),
    ])

    if report.is_near_starvation(summary) {
      logging.log(:warn, "near starvation", about(pass, summary.queue), [
        ("passes_missed", summary.passes_missed),
      ])
    }
  }
}

fn about(pass: Str, queue: Str) -> List<(LogLine, LogLine)> {
  [("pass", "{pass}"), ("queue", "{queue}")]
}
