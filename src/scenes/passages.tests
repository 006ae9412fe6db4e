// Saving a passage, which is a text or a marginal note, and the citations in it.
import server/scenarios
import ./office { start_draft, with_server }

with scenarios

test "a text is in English or in French" {
  with_server(() => {
    var draft = start_draft()
    draft.add("1")
    expect draft.client.put("{draft.path("1")}/text/de", `{"text":[]}`).status() == 404
  })
}
