// These tests run the real server beside an empty database, on a simulated network and clock.
import json
import keys { FakeKeys }
import server/db { Schema }
import server/scenarios { TestClient, anonymous, as_user }
import server/test_db

with scenarios

const admin_token: Str = "the admin's token for tests"

// The test database accepts any client, so its password is empty.
with Keys, KeyChecks =
  FakeKeys.with_keys([("DATABASE_URL", "".bytes), ("ADMIN_TOKEN", admin_token.bytes)])

fn with_server(scene: fn()) { test_db.run(main, database.Migrations.steps, scene) }

fn with_token(name: Str, token: Str) -> TestClient {
  as_user(name).with_header("authorization", "Bearer {token}")
}

fn admin() -> TestClient { with_token("admin", admin_token) }

fn add_person(name: Str, role: Str) -> TestClient {
  body = json.object().text("name", name).text("role", role).finish()
  id = admin().post("/accounts", body).int_at("id")
  with_token(name, admin().post("/accounts/{id}/token", "").text_at("token"))
}

const kitchen: Str = `{"customer":"Ann","title":"Kitchen"}`

test "the owner adds a job, and a stranger can't" {
  with_server(() => {
    expect admin().post("/jobs", kitchen).text_at("customer") == "Ann"
    expect admin().post("/jobs", `{"customer":"","title":"Kitchen"}`).status() == 400
    expect anonymous().post("/jobs", kitchen).status() == 401
  })
}

test "only an owner hands out tokens, and a token ends when it's replaced or revoked" {
  with_server(() => {
    (bo, cy) = (add_person("bo", "bookkeeper"), add_person("cy", "accountant"))
    expect bo.get("/accounts").text_at("items.2.role") == "accountant"
    expect bo.post("/accounts/3/token", "").status() == 403
    expect cy.post("/jobs", kitchen).status() == 403

    expect admin().post("/accounts/2/token", "").status() == 201
    expect admin().delete("/accounts/3/token").status() == 204
    expect bo.get("/accounts").status() == 401 and cy.get("/accounts").status() == 401
    expect admin().delete("/accounts/1/token").text_at("code") == "admin_account"
  })
}
