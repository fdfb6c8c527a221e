import server/scenarios
import ./helpers { found, number_at, pass_days, sign_up, with_server }

test "a town's first commission opens on day 2, and each makes way for the next" with scenarios {
  with_server(() => {
    ann = sign_up("ann")
    town = found(ann, "Orlo")
    expect not ann.get(town).contains("commission")
    pass_days(1)
    first = ann.get(town)
    expect first.int_at("commission.last_day") == 11 and first.int_at("commission.prize") == 200
    expect 2.0 <= number_at(first, "commission.days_per_turn") <= 20.0
    expect first.json_at("commission.drive") == `{"at":{"x":350,"y":400},"turns_per_day":1}`
    expect first.json_at("commission.dial") == `{"at":{"x":650,"y":400}}`

    pass_days(9)
    expect ann.get(town).json_at("commission") == first.json_at("commission")
    expect not ann.get(town).contains("last_commission")

    pass_days(1)
    next = ann.get(town)
    expect next.int_at("day") == 12 and next.int_at("commission.last_day") == 21
    expect not next.contains("winner") and ann.get("/tower").int_at("coins") == 100
    for field in ["days_per_turn", "direction", "last_day"] {
      expect next.json_at("last_commission.{field}") == first.json_at("commission.{field}")
    }
  })
}
