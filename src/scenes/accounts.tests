// Signing in, and who is on the committee.
import server/scenarios { anonymous, kill, start }
import ../main { with_server }
import ./steps { id_of_member, join, log_in }

with scenarios

test "only the chair adds and removes members" {
  with_server(() => {
    chair = log_in("chair")
    anna = join(chair, "anna")
    expect anna.post("/members", `{"name":"bo","password":"bo password"}`).status() == 403
    expect anna.delete("/members/{id_of_member(anna, "chair")}").status() == 403
    expect chair.delete("/members/{id_of_member(chair, "chair")}").status() == 409
    expect chair.delete("/members/{id_of_member(chair, "anna")}").status() == 204
    expect anna.get("/members").status() == 401
  })
}

test "a member replaces the password that the chair gave them" {
  with_server(() => {
    anna = join(log_in("chair"), "anna")
    body = `{"password":"anna password","new_password":"only anna knows"}`
    expect anna.put("/me/password", body).status() == 200
    expect anonymous().post("/login", "name=anna&password=anna+password", :form).status() == 401
    expect anonymous().post("/login", "name=anna&password=only+anna+knows", :form).status() == 200
  })
}

test "logging out ends just that session, also after a restart" {
  with_server(() => {
    (first, second) = (join(log_in("chair"), "anna"), log_in("anna"))
    expect first.post("/logout", "").status() == 204
    expect first.get("/words").status() == 401 and second.get("/words").status() == 200

    kill()
    start([])
    expect first.get("/words").status() == 401 and second.get("/words").status() == 200
  })
}

test "a new chair takes over, and removes the old one" {
  with_server(() => {
    former = log_in("chair")
    kill()
    start(["CHAIR_NAME=helga", "CHAIR_PASSWORD=helga password"])
    helga = log_in("helga")
    expect helga.delete("/members/{id_of_member(helga, "chair")}").status() == 204
    expect former.get("/members").status() == 401
  })
}
