import tasks
import server/scenarios
import ./helpers { cut, found, join, pass_days, rack, sign_up, wish_for, with_server }

expect choose([[3, 1], [3, 9, 2, 1], [2, 3], []], [1, 2, 3]) == [3, 2, none, none]
expect next_queue(["a", "b", "c", "d"], [1, none, 2, none]) == ["b", "d", "c", "a"]

test "rivals who want the same wheels take turns" with scenarios {
  with_server(() => {
    (ann, bo) = (sign_up("ann"), sign_up("bo"))
    town = found(ann, "Orlo")
    _ = join(bo, town, "Zyt")
    rivals = [bo, ann]
    statuses = simulate(only: [], () => {
      tasks.map_index(2, i => wish_for(rivals[i], [1, 2, 3, 4, 5, 5]).status())
    })

    expect statuses == [200, 200] and rack(ann).is_empty()
    pass_days(1)
    expect rack(ann) == [1] and rack(bo) == [2]
    expect bo.get("/tower").json_at("wishes") == "[3,4,5]"
    expect bo.get("/tower").int_at("diary.0.drafted") == 2
    expect wish_for(bo, [3, 1]).text_at("error") == "not_in_yard"
    pass_days(1)
    expect rack(ann) == [1, 4] and rack(bo) == [2, 3]

    // Wheel 5 can still be drafted at the dawn that would have melted it.
    pass_days(1)
    expect rack(ann) == [1, 4, 5] and rack(bo) == [2, 3]
    expect bo.get(town).text_at("standings.0.tower") == "Zyt"
    expect bo.get(town).int_at("standings.0.draft_place") == 1
  })
}

test "new wishes replace the old ones, unless they're refused" with scenarios {
  with_server(() => {
    ann = sign_up("ann")
    _ = found(ann, "Orlo")
    _ = wish_for(ann, [1, 2])
    expect wish_for(ann, [4, 3, 2]).json_at("wishes") == "[4,3,2]"
    expect wish_for(ann, [5, 99]).status() == 409
    pass_days(1)
    expect rack(ann) == [4] and wish_for(ann, []).json_at("wishes") == "[]"
    pass_days(1)
    expect rack(ann) == [4]
  })
}

test "a list of wishes has 40 wheels at most, and a repeat counts once" with scenarios {
  with_server(() => {
    ann = sign_up("ann")
    number = ann.get(found(ann, "Orlo")).int_at("yard.0.wheel")
    expect wish_for(ann, List.filled(40, number)).status() == 200
    expect ann.get("/tower").json_at("wishes") == "[{number}]"
    expect wish_for(ann, List.filled(41, number)).status() == 400
  })
}

test "a full rack takes no more wheels, from the yard or the cutter" with scenarios {
  with_server(() => {
    ann = sign_up("ann")
    town = found(ann, "Orlo")
    for _ in 0..10 { expect cut(ann, 8).status() == 201 }
    for _ in 0..32 {
      _ = wish_for(ann, [ann.get(town).int_at("yard.0.wheel")])
      pass_days(1)
    }

    expect rack(ann).size == 40 and cut(ann, 8).text_at("error") == "rack_full"
  })
}

test "a restorer with a full rack is passed over, and keeps their place" with scenarios {
  with_server(() => {
    (ann, bo) = (sign_up("ann"), sign_up("bo"))
    town = found(ann, "Orlo")
    for _ in 0..16 { expect cut(ann, 8).status() == 201 }
    for _ in 0..24 {
      _ = wish_for(ann, [ann.get(town).int_at("yard.0.wheel")])
      pass_days(1)
    }

    _ = join(bo, town, "Zyt")
    yard = ann.get(town)
    first = yard.int_at("yard.{yard.int_at("yard.size") - 1}.wheel")
    second = first - 1
    for client in [ann, bo] { _ = wish_for(client, [first, second]) }
    pass_days(1)
    expect rack(ann).size == 40 and rack(bo) == [first]
    expect ann.delete("/tower/wheels/{rack(ann)[0]}").status() == 204
    pass_days(1)
    expect rack(ann).has(second) and rack(bo) == [first]
  })
}
