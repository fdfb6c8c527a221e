import tasks
import server/scenarios { move_clock }
import ./helpers { cut, found, join, pass_days, sign_up, with_server }

expect [8, 60, 120].map(teeth => price(teeth)) == [6, 19, 34]
expect [8, 40, 41, 80, 81, 120].map(teeth => days_to_cut(teeth)) == [1, 1, 2, 2, 3, 3]

test "wheels are paid for at once, and cut one after another" with scenarios {
  with_server(() => {
    ann = sign_up("ann")
    _ = found(ann, "Orlo")
    expect cut(ann, 60).int_at("ready_on") == 3 and cut(ann, 8).int_at("ready_on") == 4
    expect ann.get("/tower").int_at("coins") == 75
    expect cut(ann, 7).status() == 400 and cut(ann, 121).status() == 400
    pass_days(5)
    expect cut(ann, 8).int_at("ready_on") == 7
  })
}

test "orders at the same time can't spend the same coins" with scenarios {
  with_server(() => {
    ann = sign_up("ann")
    _ = found(ann, "Orlo")
    statuses = simulate(only: [], () => tasks.map_index(4, _ => cut(ann, 120).status()))
    expect statuses.sorted() == [201, 201, 409, 409] and ann.get("/tower").int_at("coins") == 32
  })
}

test "only its owner can scrap a wheel, once it's cut, and only once" with scenarios {
  with_server(() => {
    (ann, bo) = (sign_up("ann"), sign_up("bo"))
    _ = join(bo, found(ann, "Orlo"), "Zyt")
    path = "/tower/wheels/{cut(ann, 8).int_at("wheel")}"
    expect ann.delete(path).text_at("error") == "not_ready"
    pass_days(1)
    expect bo.delete(path).status() == 404 and ann.delete("/tower/wheels/1").status() == 404
    statuses = simulate(only: [], () => tasks.map_index(2, _ => ann.delete(path).status()))
    expect statuses.sorted() == [204, 404] and ann.get("/tower").int_at("coins") == 96
  })
}

test "a restorer's wheels go with their tower" with scenarios {
  with_server(() => {
    (ann, bo) = (sign_up("ann"), sign_up("bo"))
    town = found(ann, "Orlo")
    _ = join(bo, town, "Zyt")
    expect cut(ann, 8).status() == 201 and cut(bo, 8).status() == 201
    expect bo.delete("/tower").status() == 204
    expect join(bo, town, "Anew").int_at("wheels.size") == 0
    expect ann.get("/tower").int_at("wheels.size") == 1
  })
}
