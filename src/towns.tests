import tasks
import server/scenarios { becomes_true, move_clock }
import ./by_hand { add_hour_train, midday, next_dawn, town_of, try_change }
import ./dawn
import ./helpers { refusal, short_day, sign_up, wish_for, with_server }

test "restorers share a town, each with one tower" with scenarios {
  with_server(() => {
    (ann, bo) = (sign_up("ann"), sign_up("bo"))
    expect ann.get("/tower").text_at("error") == "no_tower"
    town = helpers.found(ann, "Orlo")
    expect bo.get("/towns").int_at("towns.0.free_towers") == 5
    expect helpers.join(bo, town, "Zyt").int_at("dials.size") == 3
    expect bo.get(town).text_at("standings.1.tower") == "Zyt"

    expect helpers.join(bo, town, "Again").text_at("error") == "has_tower"
    expect bo.post("/towns", `{"town":"a","tower":"b"}`).text_at("error") == "has_tower"
    expect bo.get("/towns").int_at("towns.size") == 1
    expect helpers.join(sign_up("cy"), "/towns/nowhere", "Lost").status() == 404
    expect helpers.join(sign_up("di"), town, each(" ", "a\nb", "a".repeat(41))).status() == 400
  })
}

test "when two restorers want the last tower, only one gets it" with scenarios {
  with_server(() => {
    town = helpers.found(sign_up("ann"), "Orlo")
    for i in 0..4 {
      expect helpers.join(sign_up("early{i}"), town, "Early {i}").status() == 201
    }

    late = [sign_up("bo"), sign_up("cy")]
    statuses = simulate(
      only: [],
      () => tasks.map_index(2, i => helpers.join(late[i], town, "Late {i}").status()),
    )
    expect statuses.sorted() == [201, 409]
  })
}

test "nobody joins a town under the name of one of its towers" with scenarios {
  with_server(() => {
    (ann, bo, cy) = (sign_up("ann"), sign_up("bo"), sign_up("cy"))
    town = helpers.found(ann, "Old Tom")
    expect helpers.join(bo, town, "Zoë").status() == 201
    seen = ann.get(town).body
    for name in ["Old Tom", "old  tom ", "OLDTOM", "Old Tom\u{ad}", "Zoe\u{308}"] {
      expect refusal(helpers.join(cy, town, name)) == "409 name_taken"
      expect ann.get(town).body == seen and cy.get("/tower").status() == 404
    }

    for i, name in ["Old Tom 2", "Zoe", " Ze\u{301}  d\u{ad}"] {
      expect helpers.join(sign_up("rival{i}"), town, name).status() == 201
      expect ann.get(town).text_at("standings.{i + 2}.tower") == name
    }

    // Towns can share a name, and so can towers in different towns.
    other = cy.post("/towns", `{"town":"Old Tom","tower":"Zoë"}`).text_at("town")
    expect helpers.join(sign_up("di"), "/towns/{other}", "Old Tom").status() == 201

    expect ann.delete(each("/tower", "/me")).status() == 204
    expect becomes_true(10s, () => bo.get(town).int_at("standings.size") == 4)
    expect helpers.join(sign_up("ed"), town, "Old Tom").status() == 201
  })
}

test "a name that only looks like a tower's can join its town" with scenarios {
  with_server(() => {
    town = helpers.found(sign_up("ann"), "Old Tom")
    expect helpers.join(sign_up("bo"), town, "Old Tom\u{2800}").status() == 201
    expect helpers.join(sign_up("cy"), town, "Old T\u{43e}m").status() == 201
  })
}

test "every other refusal comes before a taken name's" with scenarios {
  with_server(() => {
    (ann, bo) = (sign_up("ann"), sign_up("bo"))
    town = helpers.found(ann, "Old Tom")
    expect refusal(helpers.join(ann, town, "Old Tom")) == "409 has_tower"
    move_clock(short_day)
    expect refusal(helpers.join(bo, town, "Old Tom")) == "409 dawn"
    expect becomes_true(5s, () => ann.get(town).int_at("day") == 2)
    for i in 0..5 {
      expect helpers.join(sign_up("rival{i}"), town, "Rival {i}").status() == 201
    }

    expect refusal(helpers.join(bo, town, "Old Tom")) == "409 town_full"
  })
}

test "when two restorers want one name, only one gets it" with scenarios {
  with_server(() => {
    town = helpers.found(sign_up("ann"), "Orlo")
    (rivals, wanted) = ([sign_up("bo"), sign_up("cy")], ["Old Tom", "OLDTOM"])
    statuses = simulate(
      only: [],
      () => tasks.map_index(2, i => helpers.join(rivals[i], town, wanted[i]).status()),
    )
    expect statuses.sorted() == [201, 409]
  })
}

test "a new name needs a visible letter or digit" with scenarios {
  (name, status) = each(
    ("\u{ad}", 400),
    ("\u{3164}", 400),
    ("\u{2800}", 400),
    ("???", 400),
    ("Ⅻ", 400),
    ("½", 400),
    ("7", 201),
    ("時計", 201),
  )
  with_server(() => {
    town = helpers.found(sign_up("ann"), "Orlo")
    expect helpers.join(sign_up("bo"), town, name).status() == status
    for field, other in Map.of_pairs([("town", "tower"), ("tower", "town")]) {
      body = json.object().put(field, name).put(other, "Zyt").finish()
      expect sign_up(field).post("/towns", body).status() == status
    }
  })
}

test "a newcomer waits for a dawn that's due, and joins behind those who drafted at it"
    with scenarios {
  with_server(() => {
    (ann, bo) = (sign_up("ann"), sign_up("bo"))
    town = helpers.found(ann, "Orlo")
    _ = wish_for(ann, [1])
    move_clock(short_day)
    too_soon = helpers.join(bo, town, "Late")
    expect becomes_true(5s, () => ann.get(town).int_at("day") == 2)
    retried = helpers.join(bo, town, "Late")

    expect ann.get(town).text_at("standings.1.tower") == "Late"
    expect ann.get(town).int_at("standings.1.draft_place") == 2
    expect refusal(too_soon) == "409 dawn"
    expect retried.status() == 201 and retried.int_at("diary.size") == 0
  })
}

test "a tower goes with its restorer's account, and a town with its last tower" with scenarios {
  with_server(() => {
    (ann, bo) = (sign_up("ann"), sign_up("bo"))
    town = helpers.found(ann, "Orlo")
    _ = helpers.join(bo, town, "Zyt")
    expect ann.delete("/me").status() == 204
    expect becomes_true(10s, () => bo.get(town).int_at("standings.size") == 1)
    expect bo.delete("/tower").status() == 204 and bo.get(town).status() == 404
  })
}

// No route saves such names now. Each tower has an exact hour train.
fn town_with_old_names() -> State {
  var state = town_of(["ann", "bo", "cy"])
  expect state.towns.update("t", town => {
    town.name = "???"
    town.wheels_made = 100
  })

  for i, (restorer, name) in [("ann", "A"), ("bo", "A"), ("cy", "\u{3164}")] {
    expect state.towers.update(restorer, tower => tower.name = name)
    add_hour_train(edit state, restorer, 3 * i)
  }

  state
}

test "towers that were saved with blank or repeated names keep them, play and are paid" {
  var town = town_with_old_names()
  expect settle(edit town, saved_state.fake_tx("di", midday), "t", "a") fails error.Error {
    status: 409,
    ..,
  }

  expect try_change(edit town, "di", midday, (state, tx) => settle(edit state, tx, "t", "B"))
    is none
  for restorer in ["ann", "bo", "cy"] {
    expect try_change(edit town, restorer, midday, (state, _) => {
      expect state.towers.update(restorer, tower => tower.wishes = [99])
    }) is none
  }

  expect try_change(edit town, "", next_dawn, (state, tx) => dawn.end_day(edit state, edit tx, "t"))
    is none
  expect views.town(town, "t").standings.map(each => (each.tower, each.earned))
    == [("A", 2), ("A", 2), ("\u{3164}", 2), ("B", 0)]
}
