import json
import server/scenarios { BodyType, Reply, TestClient, day, wait }
import ./helpers { found, refusal, sign_up, with_server }

fn leave_with(client: TestClient, password: Str) -> Reply {
  client.call("DELETE", "/me", json.object().put("password", password).finish())
}

test "a wrong password doesn't delete a new account" with scenarios {
  with_server(() => {
    ann = sign_up("ann")
    _ = found(ann, "Orlo")
    tower = ann.get("/tower").body
    for wrong in ["wrong wrong", ""] {
      refused = leave_with(ann, wrong)
      expect refusal(refused) == "403 bad_password"
      expect ann.get("/tower").body == tower
    }

    expect leave_with(ann, "ann password").status() == 204
    _ = sign_up("bob")
    expect helpers.log_in("bob").delete("/me").status() == 204
  })
}

test "an old session needs the password to delete the account" with scenarios {
  with_server(() => {
    ann = sign_up("ann")
    wait(day)
    expect ann.delete("/me").status() == 403
    expect ann.call("DELETE", "/me", `{"password":"ann password"}`).status() == 204
  })
}

type Sent = right | wrong | nothing

const ways_to_leave: List<(Sent, Text, BodyType)> = [
  (:right, `{"password":"ann password"}`, :json),
  (:right, "password=ann+password", :form),
  (:wrong, `{"password":"Ann password"}`, :json),
  (:wrong, `{"password":"ann password "}`, :json),
  (:wrong, `{"password":"bob password"}`, :json),
  (:wrong, `{"password":""}`, :json),
  (:wrong, `{"password":12345678}`, :json),
  (:wrong, `{"password":["wrong"]}`, :json),
  (:wrong, `{"password":"wrong"}`, :form),  // This is what `curl -d` sends.
  (:wrong, `{"password":12345678}`, :form),
  (:wrong, `{"password":12345678}`, :text),
  (:wrong, "password=wrong", :form),
  (:wrong, "password=", :form),
  (:wrong, "password=wrong", :text),
  (:nothing, "", :json),
  (:nothing, "\{}", :json),
  (:nothing, `{"password":null}`, :json),

  // README.md gives these as a limit.
  (:nothing, `{"pass":"wrong"}`, :json),
  (:nothing, "\u{feff}" + `{"password":"wrong"}`, :form),
  (:nothing, "\u{feff}" + `{"password":"wrong"}`, :text),
]

test "an account is deleted just by its password, or by none within ten minutes of login"
    with scenarios {
  (sent, body, body_type) = each(ways_to_leave)
  age = each(0s, 599s, 601s)
  with_server(() => {
    _ = sign_up("bob")
    ann = sign_up("ann")
    wait(age, jumps: 1)
    reply = ann.call("DELETE", "/me", body, body_type)
    if sent is :right or (sent is :nothing and age < 10m) {
      expect reply.status() == 204 and ann.get("/towns").status() == 401
    } else {
      expect refusal(reply) == "403 bad_password"
      expect ann.get("/towns").status() == 200
    }
  })
}

test "a password in the query counts as none" with scenarios {
  with_server(() => {
    (ann, bob) = (sign_up("ann"), sign_up("bob"))
    expect ann.delete("/me?password=wrong").status() == 204
    wait(601s, jumps: 1)
    expect bob.delete("/me?password=bob+password").status() == 403
  })
}
