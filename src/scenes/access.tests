// Who may call what, and that no reply gives away another inbox.
import server/scenarios { anonymous, as_user, TestClient }
import server/two_worlds
import /src/main { with_server }
import ./helpers {
  act, admin, app, badge_of, define_like, fields, mute_for, muted_by, reader, see_all, see_through,
  sentences, undo,
}

with scenarios

fn second_pages(client: TestClient) -> List<Text> {
  first_pages = ["/inbox?limit=1", "/inbox/bundles/1~~cat?limit=1"]
  first_pages.map(path => "{path}&from={client.get(path).text_at("next")}")
}

type Hidden = likes | undo | mark | closeness | mute

test "a reader's token opens their inbox alone, until it's revoked" {
  with_server(() => {
    _ = define_like()
    _ = act("ann", "cat")
    (phone, laptop, ray) = (reader("rae"), reader("rae"), reader("ra"))
    expect sentences(phone).size == 1 and sentences(laptop).size == 1 and sentences(ray).is_empty()
    expect app().delete("/readers/rae/tokens").status() == 204
    expect phone.get("/inbox").status() == 401 and laptop.get("/inbox").status() == 401
    expect ray.get("/inbox").status() == 200
  })
}

test "a reader has at most 1,000 tokens" {
  set_time_limit(120s)
  with_server(() => {
    for _ in 0..1000 { expect app().post("/readers/rae/tokens", "").status() == 201 }
    expect app().post("/readers/rae/tokens", "").text_at("error") == "too_many_tokens"
    expect reader("sam").get("/inbox").status() == 200
  })
}

test "revoking all 1,000 tokens makes room for more, and leaves the inbox and the mutes" {
  set_time_limit(120s)
  with_server(() => {
    _ = [define_like(collections: true), act("ann", "dog")]
    first = reader("rae")
    see_all(first)
    mute_for(first, "cat")
    for _ in 1..1000 { expect app().post("/readers/rae/tokens", "").status() == 201 }
    expect app().post("/readers/rae/tokens", "").status() == 409
    expect app().delete("/readers/rae/tokens").status() == 204
    expect first.get("/inbox").status() == 401

    issued = app().post("/readers/rae/tokens", "")
    expect issued.status() == 201
    rae = as_user("rae").with_login(issued)
    expect muted_by(rae) == ["cat"] and sentences(rae) == ["ANN liked DOG"]
    expect fields(rae, "unseen") == ["false"] and badge_of(rae) == 0
  })
}

test "each route is for one role" {
  with_server(() => {
    // This reader has the same name as the application.
    clients = [("admin", admin()), ("app", app()), ("reader", reader("photos"))]
    for (owner, method, path) in [
      ("admin", "PUT", "/verbs/like"),
      ("admin", "GET", "/verbs"),
      ("app", "PUT", "/actions/1"),
      ("app", "GET", "/actions/1"),
      ("app", "DELETE", "/actions/1"),
      ("app", "PUT", "/readers/rae/ties/ann"),
      ("app", "POST", "/readers/rae/tokens"),
      ("app", "DELETE", "/readers/rae/tokens"),
      ("reader", "GET", "/inbox"),
      ("reader", "GET", "/inbox/bundles/1~~cat"),
      ("reader", "GET", "/inbox/bundles/1~~cat/things"),
      ("reader", "GET", "/inbox/badge"),
      ("reader", "PUT", "/inbox/seen"),
      ("reader", "GET", "/inbox/muted"),
      ("reader", "PUT", "/inbox/muted/cat"),
      ("reader", "DELETE", "/inbox/muted/cat"),
    ] {
      expect anonymous().call(method, path, "").status() == 401
      for (role, client) in clients {
        expect (client.call(method, path, "").status() == 403) == (role != owner)
      }
    }
  })
}

test "no reply tells a reader what happened in another inbox" {
  set_time_limit(120s)
  secret = each(Hidden.all)
  two_worlds.run(with_server, worlds => {
    _ = define_like()
    (rae, sam) = (reader("rae"), reader("sam"))
    for (actor, target) in [("ann", "cat"), ("bo", "cat"), ("cy", "dog")] {
      _ = [act(actor, target), act(actor, target, recipient: "sam")]
    }

    sams_pages = second_pages(sam)
    _ = worlds.secretly(owner: sam, outsiders: [rae, anonymous()], () => match secret {
      :likes => {
        _ = [act("di", "owl", recipient: "sam"), act("ann", "dog", recipient: "sam")]
        act("cy", "cat", recipient: "sam")
      }
      :undo => undo("sam-bo-cat")
      :mark => see_through(sam, 3)
      :closeness => app().put("/readers/sam/ties/ann", `{"closeness":9}`)
      :mute => sam.put("/inbox/muted/cat", "")
    })

    // Rae's next number, and the marks that she may send, follow only her own inbox.
    _ = act("di", "cat")
    for mark in [5, 6, 7, 8, 1] { _ = see_through(rae, mark) }

    // She tries Sam's cursors as well as her own, and the ids that his bundles may have.
    for path in second_pages(rae) + sams_pages { _ = rae.get(path) }
    bundles = ["1~di~", "1~~dog", "1~ann~", "1~cy~"].map(id => "/inbox/bundles/{id}")
    worlds.also_get(bundles + bundles.map(path => "{path}/things"))
  })
}
