import keys
import server/scenarios
import ./scene { ids_in, new_school, with_server }
import ./wordings { over, roger }

with scenarios
with Keys, KeyChecks = scene.server_keys()

const every_field: Str =
  `{"text":"Hold","context":"Taxiing","meaning":"Stop","missing_word":"Hold","reply":"Holding"}`

fn listed(id: Int, wording: Str) -> Text { "\{\"id\":{id},{wording[1..]}" }

test "an edit shows the phrases that it took and left, as they were worded at the time" {
  with_server(() => {
    school = new_school()
    (ida, a, b) = (school.ida, school.teach(every_field), school.teach(roger))
    fixed = ida.patch("/phrases/{b.id}", over)
    _ = school.merge([b.id, a.id], roger)
    _ = school.split(3, [over, every_field])
    _ = ida.patch("/phrases/5", `{"reply":"Wilco"}`)

    expect ida.get("/edits/1").body
      == fixed.json_at("edit").trim_suffix("}")
        + ",\"before\":[{listed(2, roger)}],\"after\":[{listed(2, over)}]}"
    (merged, split) = (ida.get("/edits/2"), ida.get("/edits/3"))
    expect merged.json_at("before") == "[{listed(1, every_field)},{listed(2, over)}]"
    expect merged.json_at("after") == "[{listed(3, roger)}]"
    expect split.json_at("before") == merged.json_at("after")
    expect split.json_at("after") == "[{listed(4, over)},{listed(5, every_field)}]"
    expect ida.get("/edits").json_at("items.1") == split.body
    expect ida.get("/edits/5").status() == 404
  })
}

test "edits are listed newest first, in pages, and for one phrase" {
  with_server(() => {
    school = new_school()
    (ida, a, b) = (school.ida, school.teach(every_field), school.teach(roger))
    for phrase in [a, b] { _ = ida.patch("/phrases/{phrase.id}", "\{}") }
    _ = school.merge([a.id, b.id], roger)

    page = ida.get("/edits?limit=2")
    expect ids_in(page) == [3, 2]
    expect ids_in(ida.get("/edits?after={page.text_at("next")}")) == [1]
    expect ids_in(ida.get("/edits?phrase_id={a.id}")) == [3, 1]
    expect ids_in(scene.admin().get("/edits?phrase_id=3")) == [3]
    expect ids_in(ida.get("/edits?phrase_id=99")).is_empty()
  })
}
