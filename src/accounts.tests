import keys
import tasks
import server/db
import server/scenarios
import server/test_db
import ./yard { add_person, manager, test_keys, with_server, with_token }

with scenarios, Keys, keys.KeyChecks = test_keys()

test "no manager can get a second token for the admin" {
  with_server(() => {
    expect add_person("bob", :manager).post("/accounts/1/token", "").status() == 409
    expect manager().post("/accounts/1/token", "").text_at("code") == "admin_token"
  })
}

test "a token that an older build stored for the admin doesn't work" {
  with_server(() => {
    expect manager().post("/accounts", `{"name":"bob","role":"manager"}`).status() == 201
    with db.Pool = db.new_pool(), db.Db = test_db.of_scene() {
      db.transaction(tx => {
        tx.execute(db.unchecked("update account set token_hash = sha256(name::bytea)"))
      })
    }

    expect with_token("bob", "bob").get("/grades").status() == 200
    expect with_token("old admin", "admin").get("/grades").status() == 401
  })
}

type AccountId = Int where 1 <= it <= 3
type Replacements = List<AccountId> where it.size <= 5

test "only the last token that an account was given works" (replaced: Replacements) {
  with_server(() => {
    var last = [manager(), add_person("bob", :manager), add_person("ann", :worker)]
    for id in replaced {
      reply = manager().post("/accounts/{id}/token", "")
      if reply.status() == 201 {
        expect last[id - 1].get("/grades").status() == 401
        last[id - 1] = with_token("account {id}", reply.text_at("token"))
      } else {
        expect id == 1 and reply.status() == 409
      }

      for client in last { expect client.get("/grades").status() == 200 }
    }
  })
}

// If Bob goes first, his new token is the one that's ended. If he goes second, he's signed out.
test "a leaver can't keep a token by replacing it just as the manager does" {
  with_server(() => {
    clients = [add_person("bob", :manager), manager()]
    replies = simulate(only: [], () => {
      tasks.map_index(2, i => clients[i].post("/accounts/2/token", ""))
    })

    if replies[0].status() != 401 {
      expect with_token("leaver", replies[0].text_at("token")).get("/grades").status() == 401
    }

    expect with_token("heir", replies[1].text_at("token")).get("/grades").status() == 200
  })
}
