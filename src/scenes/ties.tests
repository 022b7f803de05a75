// Milestones at one moment, whose order shows in both the legs and the stays.
import server/scenarios
import ./helpers { date, legs_of, outlook_of, report, ship, stages_of, with_office }

with scenarios

test "a shipment that leaves its destination on a one-day crossing waits where it went" {
  with_office((sam, blue) => {
    ship(sam, blue, "S", "hub", [
      ("loaded", "CNSHA", date("2026-12-01")),
      ("discharged", "NLRTM", date("2026-12-29")),
      ("sailed", "NLRTM", date("2026-12-30")),
      ("discharged", "BEANR", date("2026-12-30")),
    ])

    so_far: List<Text> = ["CNSHA>NLRTM completed", "NLRTM>BEANR completed"]
    expect legs_of(sam, "S") == so_far + ["BEANR>? underway"]
    expect outlook_of(sam, "S").starts_with("underway: discharged BEANR,")

    (sailed, delivered, wait_days, crossing) = each(
      (date("2027-01-04"), date("2027-01-05"), "5 5 5", "1 1 1"),
      (date("2026-12-30"), date("2026-12-30"), "0 0 0", "0 0 0"),
    )
    expect report(blue, "S", "sailed", "BEANR", sailed).status() == 201
    expect report(blue, "S", "delivered", "NLRTM", delivered).status() == 201
    expect legs_of(sam, "S") == so_far + ["BEANR>NLRTM completed"]
    expect stages_of(sam, "hub") == [
      "loaded CNSHA: 1+0+0, 28 28 28, []",
      "discharged BEANR: 1+0+0, {wait_days}, []",
      "sailed BEANR: 1+0+0, {crossing}, []",
      "discharged NLRTM: 1+0+0, 1 1 1, []",
      "sailed NLRTM: 1+0+0, 0 0 0, []",
    ]
  })
}

test "a shipment that's sent back to its origin within one date gets there last" {
  with_office((sam, blue) => {
    ship(sam, blue, "S", "hub", [
      ("loaded", "CNSHA", date("2026-12-01")),
      ("sailed", "KRPUS", date("2026-12-05")),
      ("discharged", "CNNGB", date("2026-12-08")),
      ("sailed", "CNNGB", date("2026-12-08")),
      ("discharged", "CNSHA", date("2026-12-08")),
      ("loaded", "CNSHA", date("2026-12-12")),
    ])

    expect legs_of(sam, "S") == [
      "CNSHA>KRPUS completed",
      "KRPUS>CNNGB completed",
      "CNNGB>CNSHA completed",
      "CNSHA>? underway",
    ]
    expect outlook_of(sam, "S").starts_with("underway: discharged CNSHA,")
  })
}

// README.md gives this as a limit.
test "a loading that starts no stay still changes the order of a tie" {
  with_office((sam, blue) => {
    ship(sam, blue, "S", "hub", [
      ("loaded", "CNSHA", date("2026-12-01")),
      ("sailed", "SGSIN", date("2026-12-10")),
      ("discharged", "MYPKG", date("2026-12-10")),
    ])

    expect legs_of(sam, "S")
      == ["CNSHA>SGSIN completed", "SGSIN>MYPKG completed", "MYPKG>? underway"]
    expect outlook_of(sam, "S").starts_with("underway: discharged MYPKG,")

    expect report(blue, "S", "loaded", "SGSIN", date("2026-12-10") + 9h).status() == 201
    expect legs_of(sam, "S")
      == ["CNSHA>MYPKG completed", "MYPKG>SGSIN completed", "SGSIN>? underway"]
    expect outlook_of(sam, "S").starts_with("underway: sailed SGSIN,")
  })
}
