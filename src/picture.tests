import server/scenarios
import ./helpers { found, get_cut, hour_train, put_works, sign_up, with_server }

test "the picture shows which way each wheel turns, and escapes the tower's name" with scenarios {
  with_server(() => {
    ann = sign_up("ann")
    _ = found(ann, "<b>Orlo")
    _ = put_works(ann, get_cut(ann, hour_train(ann)))
    drawn = ann.get("/tower/picture").body
    expect drawn.count("<polygon") == 3 and drawn.count("↻") == 2
    expect drawn.contains(">60 ↺<")
    expect drawn.contains("&lt;b&gt;Orlo") and not drawn.contains("<b>")
  })
}
