// These tests break each rule on purpose, in the order of rules.stet. The routes never do, so
// nothing else would notice if one were weakened or removed. A bill's shape has more in
// structure.tests.
import ./drafting/freezing
import ./drafting/moving
import ./drafting/placing { Placement }
import ./drafting/removing
import ./drafting/writing
import ./samples { add, bill_with_parts, cite, empty_bill, federal }
import ./state { top }

// Returns the first rule that the change breaks.
fn broken_rule(before: State, role: Int, change: fn(edit State)) -> Text? {
  var after = copy before, tx = saved_state.fake_tx("ann", Moment.epoch(), role)
  change(edit after)
  saved_state.run_rules(before, after, edit tx)
  tx.broken_rule.map(name => "{name}")
}

fn is_allowed(before: State, role: Int, change: fn(edit State)) -> Bool {
  broken_rule(before, role, change) is none
}

fn with_bill() -> State {
  var state = empty_bill()
  state.schemes.put("unused", federal())
  state
}

fn with_sections(is_frozen: Bool) -> State {
  var state = empty_bill()
  for id in ["a", "b"] { add(edit state, id, :end) }
  if is_frozen { freezing.freeze(edit state, "bill") }
  state
}

test "only the administrator changes a scheme" {
  expect is_allowed(State {}, administrator_role, state => state.schemes.put("federal", federal()))
  expect not is_allowed(State {}, 0, state => state.schemes.put("federal", federal()))
}

test "only the administrator freezes a bill" {
  role = each(0, administrator_role)
  broken = broken_rule(with_sections(false), role, state => freezing.freeze(edit state, "bill"))
  expect broken == if role == 0 { some("only the administrator freezes a bill") } else { none }
}

test "only the administrator deletes a bill" {
  role = each(0, administrator_role)
  broken =
    broken_rule(with_sections(false), role, state => freezing.delete_bill(edit state, "bill"))
  expect broken == if role == 0 { some("only the administrator deletes a bill") } else { none }
}

test "a scheme that's saved has no flaw" {
  var flawed = federal()
  flawed.styles.fr[2].separator = "."
  expect broken_rule(State {}, administrator_role, state => state.schemes.put("federal", flawed))
    == "a scheme that's saved has no flaw"
}

test "a scheme in use still fits its bills" {
  name = each("federal", "unused")
  var roman = federal()
  roman.levels[0].numerals = :upper_roman
  expect is_allowed(with_bill(), 1, state => state.schemes.put(name, roman)) == (name == "unused")
  expect is_allowed(with_bill(), 1, state => state.schemes.remove(name)) == (name == "unused")
}

test "a bill keeps the scheme that it began with" {
  expect not is_allowed(with_bill(), 0, state => {
    _ = state.bills.update("bill", bill => bill.scheme = "unused")
  })
}

// Each change keeps the bill's shape, so that only the rules about freezing can refuse it.
test "only a draft can be deleted, renumbered or rearranged" {
  is_frozen = each(false, true)
  var before = with_sections(false)
  add(edit before, "b1", :under("b"))
  if is_frozen { freezing.freeze(edit before, "bill") }
  choice = each(0..7)
  broken = broken_rule(before, administrator_role, state => {
    _ = state.bills.update("bill", bill => bill.is_frozen = false)
    match choice {
      0 => return freezing.delete_bill(edit state, "bill")
      1 => return
      2 => removing.remove(edit state, "bill", "b1")
      3 => add(edit state, "c", :after("a"))
      4 => removing.remove(edit state, "bill", "a")
      5 => _ = state.siblings.update(("bill", "b"), list => list.level = 2)
      else => moving.move(edit state, "bill", "b1", Placement { at: :under("a") })
    }

    state.bills.put("bill", before.bill("bill"))
  })

  rule = if choice < 2 {
    "a frozen bill is never unfrozen or deleted"
  } else {
    "a frozen number never changes"
  }

  expect broken == if is_frozen { some(rule) } else { none }
}

test "a frozen provision keeps its parent" {
  broken = broken_rule(with_sections(true), 0, state => {
    _ = state.provisions.update(("bill", "b"), provision => provision.parent = "a")
  })

  expect broken == "a frozen provision keeps its parent"
}

test "a frozen section keeps its group" {
  var before = bill_with_parts()
  is_frozen = each(false, true)
  if is_frozen { freezing.freeze(edit before, "bill") }
  broken = broken_rule(before, 0, state => {
    _ = state.provisions.update(("bill", "4"), provision => provision.group = "d2")
  })

  expect broken == if is_frozen { some("a frozen provision keeps its parent") } else { none }
}

test "a frozen group's label keeps its word" {
  (has_groups, is_frozen) = (each(false, true), each(false, true))
  var before = if has_groups { bill_with_parts() } else { with_sections(false) }
  if is_frozen { freezing.freeze(edit before, "bill") }
  var relabeled = federal()
  relabeled.groups[each(0, 1)].label.get(each(Language.all)) = "TITLE"
  broken = broken_rule(before, administrator_role, state => state.schemes.put("federal", relabeled))
  rule = "a frozen group's label keeps its word"
  expect broken == if has_groups and is_frozen { some(rule) } else { none }
}

test "a repealed provision never changes" {
  var before = with_sections(true)
  expect is_allowed(before, 0, state => removing.remove(edit state, "bill", "a"))
  removing.remove(edit before, "bill", "a")
  expect not is_allowed(before, 0, state => state.provisions.put(("bill", "a"), Provision {
    parent: top,
  }))
}

test "no provision in force is inside a repealed one" {
  var before = with_sections(true)
  add(edit before, "a1", :under("a"))
  expect not is_allowed(before, 0, state => {
    _ = state.provisions.update(("bill", "a"), provision => provision.is_repealed = true)
  })

  is_repealed = each(false, true)
  if is_repealed { removing.remove(edit before, "bill", "a") }
  allowed = is_allowed(before, 0, state => {
    _ = state.siblings.update(("bill", "a"), list => _ = list.insert_between(1, "a2"))
    state.provisions.put(("bill", "a2"), Provision { parent: "a" })
  })

  expect allowed == not is_repealed
}

test "no section in force is inside a repealed group" {
  var before = bill_with_parts()
  freezing.freeze(edit before, "bill")
  expect not is_allowed(before, 0, state => {
    _ = state.provisions.update(("bill", "p3"), provision => provision.is_repealed = true)
  })

  is_repealed = each(false, true)
  if is_repealed { removing.remove(edit before, "bill", "p3") }
  allowed = is_allowed(before, 0, state => {
    _ = state.siblings.update(("bill", top), list => _ = list.insert_between(7, "8"))
    state.provisions.put(("bill", "8"), Provision { parent: top, group: "p3" })
  })

  expect allowed == not is_repealed
}

test "a provision that an earlier release left inside a repealed one can be reworded or repealed" {
  var before = with_sections(true)
  add(edit before, "a1", :under("a"))
  _ = before.provisions.update(("bill", "a"), provision => provision.is_repealed = true)
  expect is_allowed(before, 0, state => writing.set_passage(edit state, "bill", "a1", :text, :en, [
    cite(["b"]),
  ]))
  expect is_allowed(before, 0, state => removing.remove(edit state, "bill", "a1"))
}

test "nothing new goes inside a repealed provision, at any depth" {
  var before = with_sections(true)
  add(edit before, "0", :end)
  for depth in 1..=5 { add(edit before, "{depth}", :under("{depth - 1}")) }
  _ = before.provisions.update(("bill", "{each(0..=4)}"), provision => provision.is_repealed = true)
  broken = broken_rule(before, 0, state => {
    _ = state.siblings.update(("bill", "4"), list => _ = list.insert_between(1, "new"))
    state.provisions.put(("bill", "new"), Provision { parent: "4" })
  })

  expect broken == "no provision in force is inside a repealed one"
}

test "a cited provision is in the bill, and isn't repealed" {
  var before = with_sections(false)
  writing.set_passage(edit before, "bill", "a", :text, :en, [cite(["b"])])
  choice = each(0..4)
  broken = broken_rule(before, 0, state => match choice {
    0 => removing.remove(edit state, "bill", "a")
    1 => state.provisions.remove(("bill", "b"))
    2 => _ = state.provisions.update(("bill", "b"), provision => provision.is_repealed = true)
    else =>
      _ = state.provisions.update(("bill", "b"), provision => provision.text.fr = [cite(["lost"])])
  })

  rule = "a cited provision is in the bill, and isn't repealed"
  expect broken == if choice == 0 { none } else { some(rule) }
}

test "a citation of a group has no target of another level" {
  (language, other) = (each(Language.all), each("p2", "d1", "1"))
  broken = broken_rule(bill_with_parts(), 0, state => {
    _ = state.provisions.update(("bill", "7"), provision => {
      provision.text.get(language) = [cite(["p1", other])]
      provision.revision.get(language) += 1
    })
  })

  rule = "a citation of a group has no target of another level"
  expect broken == if other == "p2" { none } else { some(rule) }
}

test "a note's citations follow the same rules as a text's" {
  var before = bill_with_parts()
  language = each(Language.all)
  writing.set_passage(edit before, "bill", "1", :note, language, [cite(["7.1"])])
  in_force = "a cited provision is in the bill, and isn't repealed"
  expect broken_rule(before, 0, state => state.provisions.remove(("bill", "7.1"))) == in_force

  (other, rule) = each(
    ("p2", none),
    ("lost", some(in_force)),
    ("d1", some("a citation of a group has no target of another level")),
  )
  broken = broken_rule(before, 0, state => {
    _ = state.provisions.update(("bill", "1"), provision => {
      provision.note.get(language) = [cite(["p1", other])]
      provision.note_revision.get(language) += 1
    })
  })

  expect broken == rule
}

test "a group or a repealed provision has no note" {
  (id, is_repealed) =
    each(("1", false), ("7.1", false), ("7.1", true), ("p1", false), ("d1", false))
  language = each(Language.all)
  broken = broken_rule(bill_with_parts(), 0, state => {
    _ = state.provisions.update(("bill", id), provision => {
      provision.note.get(language) = [:words("Bees")]
      provision.note_revision.get(language) += 1
      provision.is_repealed = is_repealed
    })
  })

  is_right = not is_repealed and id is "1" | "7.1"
  expect broken == if is_right { none } else { some("a group or a repealed provision has no note") }
}

test "a new text or note has the next revision" {
  var before = with_sections(false)
  kind = each(Kind.all)
  for language in Language.all {
    writing.set_passage(edit before, "bill", "a", kind, language, [])
  }

  (language, is_reworded, step) = (each(Language.all), each(false, true), each(-1..=2))
  broken = broken_rule(before, 0, state => {
    _ = state.provisions.update(("bill", "a"), provision => {
      if is_reworded { provision.passages(kind).get(language) = [:words("Bees")] }
      provision.revisions(kind).get(language) += step
    })
  })

  is_right = step == 1 or (step == 0 and not is_reworded)
  expect broken == if is_right { none } else { some("a new text or note has the next revision") }
}

test "sections are in the order of their groups" {
  choice = each(0..6)
  broken = broken_rule(bill_with_parts(), 0, state => {
    sections = state.siblings_of("bill", "1")
    match choice {
      0 => {
        group = each(top, "p1", "d2", "p2", "7", "lost")
        _ = state.provisions.update(("bill", "3"), provision => provision.group = group)
        _ = state.provisions.update(("bill", "2"), provision => provision.group = "d1")
      }
      1 => _ = state.provisions.update(("bill", "7.1"), provision => provision.group = "p3")
      2 => _ = state.siblings.update(("bill", top), list => {
        list.remove_and_renumber(Set.of(["1"]))
        list.insert_and_renumber(1, "1")
      })
      3 | 4 => {
        (id, other) = if choice == 3 { ("p2", "p1") } else { ("d2", "d1") }
        moving.move(edit state, "bill", id, Placement { at: :before(other) })
        state.siblings.put(("bill", top), sections)
      }
      else => {
        state.provisions.remove(("bill", "d3"))
        state.siblings.remove(("bill", "p2"))
      }
    }
  })

  expect broken == "sections are in the order of their groups"
}
