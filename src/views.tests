import ./journey { Journey }
import ./routes { Code }
import ./samples { Report, day }
import ./state { Carriers, Shipment }

table Line | code: Code {
  blue     | "blue"
  green    | "green"
  red      | "red"
}

data Sent { line: Line, report: Report }

// Shows a shipment that now has these carriers, whoever they were when the reports were sent.
fn shown(history: [Sent], carriers: Carriers) -> ShipmentView {
  journey = samples.journey_accepting(history.map(sent => Milestone {
    ..sent.report.milestone(),
    carrier: sent.line.code,
  }))

  shipment(Seen {
    reference: "S1",
    customer: "acme",
    shipment: Shipment { route: "direct", carriers, journey },
  })
}

test "the legs are just what they'd be if former carriers had sent no estimates" (
  history: [Sent; 12],
) {
  everyone: Carriers = ["blue", "green", "red"]
  present: Carriers = each(["blue"], ["red", "green"])

  // Each stage is tried, since a long history's actual milestones overtake all its estimates.
  for known in 0..=history.size {
    so_far = history[..known]
    without = so_far.filter(sent => not sent.report.estimated or present.has(sent.line.code))
    expect shown(so_far, present).legs == shown(without, everyone).legs
    expect shown(so_far, present).milestones == shown(so_far, everyone).milestones
  }
}
