// The revisions that keep one drafter's text or note from erasing another's.
import json
import tasks
import server/scenarios { Reply }
import ../language { Language }
import ../passage { Passage, Piece }
import ./office {
  Kind, draft_with_subsections, is_conflict, kill_and_restart, log_in, sections_only, start_draft,
  with_server,
}

with scenarios

test "each language has its own revision, which only a saved text changes" {
  with_server(() => {
    var draft = start_draft()
    draft.add("a b")
    expect draft.show("b").json_at("revision") == `{"en":0,"fr":0}`
    expect draft.write("b", :text, :fr, [:words("Abeilles")], revision: 0).status() == 204
    expect is_conflict(draft.write("b", :text, :fr, [:words("Guêpes")], revision: 0), "stale")
    expect draft.show("b").text_at("rendered.fr") == "Abeilles"
    expect draft.write("b", :text, :en, [:words("Bees")], revision: 0).status() == 204
    expect draft.write("b", :text, :fr, [:words("Abeilles")]).status() == 204
    expect draft.show("b").json_at("revision") == `{"en":1,"fr":2}`

    expect draft.move("b", :before("a")).status() == 204
    kill_and_restart()
    expect draft.show("b").json_at("revision") == `{"en":1,"fr":2}`
    expect draft.list().json_at("provisions.0.revision") == `{"en":1,"fr":2}`
  })
}

test "each language's note has its own revision, apart from its text's" {
  with_server(() => {
    var draft = draft_with_subsections()
    expect draft.show("a").json_at("note_revision") == `{"en":0,"fr":0}`
    expect draft.write("a", :note, :fr, [:words("Un")], revision: 0).status() == 204
    expect is_conflict(draft.write("a", :note, :fr, [:words("Deux")], revision: 0), "stale")
    expect draft.show("a").text_at("rendered_note.fr") == "Un"
    expect draft.write("a", :note, :en, [:words("One")], revision: 0).status() == 204
    expect draft.write("a", :note, :fr, []).status() == 204
    expect draft.write("a", :text, :en, [:words("Bees")], revision: 0).status() == 204

    kill_and_restart()
    expect draft.show("a").json_at("note_revision") == `{"en":1,"fr":2}`
    expect draft.show("a").json_at("revision") == `{"en":1,"fr":0}`
    expect draft.list().json_at("provisions.1.note_revision") == `{"en":1,"fr":2}`

    draft.add("p1", :end, "part")
    expect is_conflict(draft.write("p1", :note, :en, [:words("Hives")], revision: 7), "wrong_level")
  })
}

test "a passage that's sent again isn't stale, and any revision but the present one is refused" {
  kind = each(Kind.all)
  with_server(() => {
    var draft = start_draft()
    draft.add("1")
    keyed = draft.by(draft.client.with_header("idempotency-key", "key"))
    for _ in 0..2 {
      expect keyed.write("1", kind, :en, [:words("Bees")], revision: 0).status() == 204
    }

    for revision in [5, 0, -1] {
      refused = draft.write("1", kind, :en, [:words("Wasps")], revision)
      expect is_conflict(refused, "stale")
      expect refused.text_at("message")
        == "That isn't the {kind.name}'s present revision, so read it again."
    }

    path = "{draft.path("1")}/{kind.name}/en"
    for revision in [`"1"`, "1.5", "null"] {
      body = `{"KIND":[{"words":"Wasps"}],"revision":REVISION}`
        .replace("KIND", kind.name)
        .replace("REVISION", revision)
      expect draft.client.put(path, body).status() == 400
    }

    expect draft.show("1").json_at(kind.revision) == `{"en":1,"fr":0}`

    // A citation's style can be null, though a revision can't.
    cited = `{"KIND":[{"cite":{"targets":["ID"],"style":null}}],"revision":1}`
      .replace("KIND", kind.name)
      .replace("ID", draft.ids["1"])
    expect draft.client.put(path, cited).status() == 204
  })
}

// One passage of a provision, as a drafter was shown it.
data Seen { passage: Passage, revision: Int }

fn Seen.new(shown: Reply, kind: Kind, language: Language) -> Seen {
  Seen {
    passage: json.decode<Passage>(shown.json_at("{kind.name}.{language.name}")),
    revision: shown.int_at("{kind.revision}.{language.name}"),
  }
}

fn Seen.plus(self, words: Text) -> Passage { @passage + [Piece.words(words)] }

test "a correction doesn't erase one that its writer hadn't seen" {
  kind = each(Kind.all)
  with_server(() => {
    var ann = start_draft()
    ann.add("1")
    admin = ann.by(log_in("admin"))
    (by_ann, by_admin) = (Seen(ann.show("1"), kind, :fr), Seen(admin.show("1"), kind, :fr))
    expect ann.write("1", kind, :fr, by_ann.plus("Abeilles"), by_ann.revision).status() == 204
    second = admin.write("1", kind, :fr, by_admin.plus(" et guêpes"), by_admin.revision)
    expect ann.show("1").text_at("{kind.rendered}.fr") == "Abeilles"
    expect is_conflict(second, "stale")

    again = Seen(admin.show("1"), kind, :fr)
    expect admin.write("1", kind, :fr, again.plus(" et guêpes"), again.revision).status() == 204
    expect ann.show("1").text_at("{kind.rendered}.fr") == "Abeilles et guêpes"
  })
}

// `copy_of` picks one of the copies of the provision that have been read so far, however old.
type Action = look | correct(Language, copy_of: u8) | move | restart
type Actions = List<Action> where it.size <= 12

test "a correction is saved just if its writer has seen all the others" (actions: Actions) {
  set_time_limit(120s)
  kind = each(Kind.all)
  with_server(() => {
    var draft = start_draft(sections_only)
    draft.add("a b")
    var copies: List<Reply> = [draft.show("a")], saved = passage.blank
    for at, action in actions {
      match action {
        :look => copies.push(draft.show("a"))
        :correct(language, copy_of) => {
          seen = Seen(copies[Int(copy_of) % copies.size], kind, language)
          if draft.write("a", kind, language, seen.plus("{at}"), seen.revision).status() == 204 {
            saved.get(language).push(:words("{at}"))
          } else {
            expect seen.passage != saved.get(language)
          }
        }
        :move => expect draft.move("a", :end).status() == 204
        :restart => kill_and_restart()
      }

      expect draft.show("a").json_at(kind.name) == json.encode(saved)
    }
  })
}

test "whatever fails, of several corrections to one copy that are sent at once, only one is saved" {
  kind = each(Kind.all)
  with_server(() => {
    var draft = start_draft(sections_only)
    draft.add("1")
    seen = Seen(draft.show("1"), kind, :fr)
    replies = simulate(() => tasks.map_index(3, at => {
      draft.write("1", kind, :fr, seen.plus("{at}"), seen.revision)
    }))

    kept = draft.show("1").text_at("{kind.rendered}.fr")
    for at, reply in replies {
      if reply.end is :status(204) { expect kept == "{at}" }
      if reply.end is :status(409) { expect kept != "{at}" and kept != "" }
    }

    // A failure may have stopped all three, and only then is the copy still current.
    late = draft.write("1", kind, :fr, seen.plus("3"), seen.revision)
    expect late.status() == if kept == "" { 204 } else { 409 }
    expect draft.show("1").int_at("{kind.revision}.fr") == 1
  })
}
