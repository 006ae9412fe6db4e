// A bill's text as its readers see it. Nothing rendered is stored, so it follows every renumbering.
import ./citation
import ./language { Both, Language }
import ./outline { Outline }
import ./state { Provision, State }

const repealed = Both<Text> { en: "[Repealed]", fr: "[Abrogé]" }

// The provision's own words, without its label or the provisions inside it.
pub fn provision_text(
  outline: Outline,
  address: [Int],
  provision: Provision,
  language: Language,
) -> Text {
  if provision.is_repealed { return repealed.get(language) }

  var text = ""
  for piece in provision.text.get(language) {
    match piece {
      :words(words) => text.add(words)
      :cite(cited) => text.add(citation.render(outline, address, cited, language))
    }
  }

  text
}

// The title, and then a line for each provision, indented by its depth.
pub fn bill_text(state: State, bill_id: Str, language: Language) -> Text {
  outline = Outline(state, bill_id)
  var text = "{state.bill(bill_id).title.get(language)}\n\n"
  for address, node in outline.nodes {
    provision = state.provision(bill_id, node.id)

    // The line of a repealed provision stands for all that was inside it.
    if provision.is_repealed
        and address.size > 1
        and state.provision(bill_id, provision.parent).is_repealed {
      continue
    }

    words = provision_text(outline, address, provision, language)
    text.add("  ".repeat(address.size - 1) + node.label.get(language))
    text.add(if words.is_empty() { "\n" } else { " {words}\n" })
  }

  text
}
