import json
import server/scenarios { Reply, TestClient }
import ./helpers { found, sign_up, with_server }

fn leave_with(client: TestClient, password: Str) -> Reply {
  client.call("DELETE", "/me", json.object().put("password", password).finish())
}

test "a wrong password doesn't delete a new account" with scenarios {
  with_server(() => {
    ann = sign_up("ann")
    _ = found(ann, "Orlo")
    tower = ann.get("/tower").body
    for wrong in ["wrong wrong", ""] {
      refusal = leave_with(ann, wrong)
      expect refusal.status() == 403 and refusal.text_at("error") == "bad_password"
      expect ann.get("/tower").body == tower
    }

    expect leave_with(ann, "ann password").status() == 204
    _ = sign_up("bob")
    expect helpers.log_in("bob").delete("/me").status() == 204
  })
}
