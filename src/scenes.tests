// Steps that the scenes share. A scene runs the real server on a simulated network, disk and clock.
import server/scenarios { TestClient, anonymous, as_user }

pub const chair_settings: List<Text> = ["CHAIR_NAME=chair", "CHAIR_PASSWORD=chair password"]

pub fn log_in(name: Str) -> TestClient {
  as_user(name)
    .with_login(anonymous().post("/login", "name={name}&password={name}+password", :form))
}
