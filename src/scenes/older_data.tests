// Starting on data that older releases wrote, which is in the data_before_ folders.
import server/scenarios { power_loss, start, stored_rows, TestClient }
import /src/main { with_data }
import ./helpers {
  act, admin, badge_of, bundle_path, fields, mute_for, muted_by, porto, sentences, things_in,
  things_on, undo, with_token,
}

with scenarios

// The last release before collections wrote this. Ann and then Bo liked Rae's cat, which she has
// seen. Ann liked Sam's dog and owl, and Bo his hat. The verb's window is a hundred years.
const data_before_collections = embed "data_before_collections/"

fn with_old_data(scene: fn(TestClient, TestClient)) {
  with_data(data_before_collections, () => {
    rae = with_token("rae", "953f17866a10fadafe83282110319625")
    scene(rae, with_token("sam", "f1c8586bcb3e44fd69fb049ecda079fb"))
  })
}

// The last release before muting wrote this, and nobody has seen any of it. Ann and then Bo liked
// Rae's cat. Sam has bundles of each other kind, four of the cat alone and two with the dog too.
const data_before_muting = embed "data_before_muting/"

// The last release before tallies wrote this. Ann is alone on p1 and p2 in Lisbon, p2 and p3 in
// Porto, and the cat. Di has liked the dog. In Rome, Ann has liked p1, and Bo p4.
const data_before_tallies = embed "data_before_tallies/"

test "data from before collections has the same bundles, ids, badge, mark and tokens" {
  with_old_data((rae, _) => {
    expect sentences(rae) == ["BO and ANN liked CAT"]
      and bundle_path(rae) == "/inbox/bundles/1~~cat"
    expect fields(rae, "collection") == ["null"]
    expect badge_of(rae) == 0 and rae.get("/inbox").int_at("mark") == 2
    expect admin().get("/verbs").json_at("verbs.like.collections") == "false"
    expect things_on(things_in(rae)) == [("cat", 2)]

    expect act("cy", "cat").text_at("bundle") == "1~~cat"
    expect sentences(rae) == ["CY, BO and ANN liked CAT"] and badge_of(rae) == 1
  })
}

test "cursors from before collections go on from where they were" {
  with_old_data((_, sam) => {
    rest = sam.get("/inbox?from=3.Y9fK1qEDgHNhbQChAWJvAA")
    expect rest.int_at("bundles.size") == 1 and rest.text_at("bundles.0.id") == "1~ann~"
    lines = sam.get("/inbox/bundles/1~ann~?from=1T6QEKECgHNhbQChAW93bABhbm4")
    expect lines.int_at("entries.size") == 1 and lines.text_at("entries.0.target.id") == "dog"
    expect things_on(things_in(sam, 1)) == [("owl", 1), ("dog", 1)]
  })
}

test "data from before muting has nothing muted, and a mute covers what's in it" {
  with_data(data_before_muting, () => {
    rae = with_token("rae", "50adb68e96d05f4b91c5b0469c9ce2c5")
    expect sentences(rae) == ["BO and ANN liked CAT"] and fields(rae, "id") == [`"1~~cat"`]
    expect fields(rae, "muted") == ["false"] and badge_of(rae) == 1 and muted_by(rae).is_empty()
    mute_for(rae, "cat")
    expect badge_of(rae) == 0

    sam = with_token("sam", "52bdc9a9840eb9c0d85acea9fa0ac12f")
    expect badge_of(sam) == 6
    mute_for(sam, "cat")
    for _ in 0..2 {
      expect fields(sam, "muted") == ["false", "true", "true", "false", "true", "true"]
      expect badge_of(sam) == 2
      power_loss()
      start([])
    }
  })
}

test "data from before tallies has the same counts, which follow as company comes and goes" {
  with_data(data_before_tallies, () => {
    rae = with_token("rae", "0442188ae37a56a65c407ac7066231ba")
    rome = "BO and ANN liked 2 of your photos in Rome"
    expect sentences(rae) == [rome, "DI liked DOG", "ANN liked 4 of your photos"]
    expect things_on(things_in(rae, 2)) == [("cat", 1), ("p3", 1), ("p2", 1), ("p1", 1)]
    rest = rae.get("/inbox/bundles/1~~.rome?from=NlMHiqEIgHJhZQChAS5yb21lAHA0AGJv")
    expect rest.int_at("entries.size") == 1 and rest.text_at("entries.0.actor.id") == "ann"

    expect act("cy", "p3", porto).status() == 201
    expect sentences(rae)[3] == "ANN liked 3 of your photos"
    for id in ["cy-p3", "bo-p4-rome", "di-dog"] { expect undo(id).status() == 204 }

    _ = act("di", "owl")
    for _ in 0..2 {
      expect sentences(rae) == ["DI liked OWL", "ANN liked 4 of your photos"]
      expect things_on(things_in(rae, 1)) == [("p1", 1), ("cat", 1), ("p3", 1), ("p2", 1)]
      power_loss()
      start([])
    }

    for id in ["p1-lisbon", "p2-lisbon", "p2-porto", "p3-porto", "cat", "p1-rome"] {
      expect undo("ann-{id}").status() == 204
    }

    expect undo("di-owl").status() == 204 and stored_rows("things").is_empty()
  })
}
