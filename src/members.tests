import keys
import server/scenarios { anonymous }
import ./scenes { admin, join, server_keys, with_server, with_token }

with scenarios, Keys, keys.KeyChecks = server_keys()

test "only the admin adds members" {
  with_server(() => {
    body = `{"name":"cy","role":"editor"}`
    expect anonymous().post("/members", body).status() == 401
    expect join("ann").post("/members", body).status() == 403
    expect join("ed", "editor").post("/members", body).status() == 403
    expect admin().post("/members", body).status() == 201
  })
}

test "a member needs a name of their own, and can't be a second admin" {
  with_server(() => {
    _ = join("ann")
    expect admin().post("/members", `{"name":" Ann","role":"member"}`).status() == 409
    expect admin().post("/members", `{"name":" ","role":"member"}`).status() == 400
    expect admin().post("/members", `{"name":"bob","role":"admin"}`).status() == 400
  })
}

test "only the admin replaces a token, and that ends the last one" {
  with_server(() => {
    (ann, ed) = (join("ann"), join("ed", "editor"))
    expect ed.post("/members/2/token", "").status() == 403
    expect admin().post("/members/1/token", "").status() == 404

    ann_again = with_token("ann", admin().post("/members/2/token", "").text_at("token"))
    expect ann.get("/members").status() == 401
    expect ann_again.get("/members").json_at("items.1") == `{"id":2,"name":"ann","role":"member"}`
  })
}

test "a token is replaced again even if the request repeats its key" {
  with_server(() => {
    (ann, keyed) = (join("ann"), admin().with_header("idempotency-key", "k"))
    (first, second) = (keyed.post("/members/2/token", ""), keyed.post("/members/2/token", ""))
    expect first.status() == 201 and second.status() == 201
    expect first.text_at("token") != second.text_at("token")

    expect with_token("ann", second.text_at("token")).get("/members").status() == 200
    expect with_token("ann", first.text_at("token")).get("/members").status() == 401
    expect ann.get("/members").status() == 401
  })
}
