import server/scenarios
import ./helpers {
  found, found_with_pinions, get_cut, hour_train, point_at, put_works, sign_up, with_server,
}
import ./samples { fine_at }

test "the picture shows which way each wheel turns, and escapes the tower's name" with scenarios {
  with_server(() => {
    ann = sign_up("ann")
    _ = found(ann, "<b>Orlo")
    _ = put_works(ann, get_cut(ann, hour_train(ann)))
    drawn = ann.get("/tower/picture").body
    expect drawn.count("<polygon") == 3 and drawn.count("↻") == 2
    expect drawn.contains(">60 ↺<")
    expect drawn.contains("&lt;b&gt;Orlo") and not drawn.contains("<b>")
  })
}

test "a jammed clock's picture has no arrows, and says where the jam is" with scenarios {
  with_server(() => {
    ann = sign_up("ann")
    _ = found_with_pinions(ann)
    drive = point_at(ann.get("/tower"), "drive.at")
    (x, y) = (drive.x, drive.y)
    pair = [(7, fine_at(8, x, y, 1)), (8, fine_at(9, x + 34, y, 1))]
    conflicting = [(9, fine_at(9, x, y, 2)), (10, fine_at(8, x + 34, y, 2))]
    expect put_works(ann, pair[..] + conflicting).status() == 200
    jammed = ann.get("/tower/picture").body
    expect jammed.count("<polygon") == 4 and jammed.count("↻") == 0 and jammed.count("↺") == 0
    expect jammed.contains("Jammed between ({x}, {y}) and ({x + 34}, {y})!")

    expect put_works(ann, pair).status() == 200
    turning = ann.get("/tower/picture").body
    expect turning.count("↻") == 1 and turning.count("↺") == 1 and not turning.contains("Jammed")
  })
}
