import server/scenarios { anonymous }
import ./scenes { log_in }

with scenarios

fn with_server(scene: fn()) { scenarios.run(main, settings: scenes.chair_settings, scene) }

test "the committee adds existing words to its dictionary" {
  with_server(() => {
    chair = log_in("chair")
    body = `{"entries":[{"headword":"öl","class":"neuter","table":{"NFET":["öl"],"EFET":["öls"]}}]}`
    expect chair.post("/dictionary", body).int_at("ids.size") == 1
    expect anonymous().post("/dictionary", body).status() == 401
    expect chair.post("/dictionary", body.replace("öls", "öl s")).status() == 400
    expect chair.post("/dictionary", body.replace(`:"öl"`, `:"bjór"`)).status() == 400
  })
}
