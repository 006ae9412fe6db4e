// Why a repeal and an erasure each keep a bill's shape, and leave nothing inside a repealed
// provision.
part of removing

// Whatever is directly inside one of `ids` is among them too.
spec fn includes_contents(state: State, bill_id: Str, ids: Set<Text>) -> Bool {
  not is_linked(state) or every id: Text {
    if state.provisions.row((bill_id, id)) is some(inner) and ids.has(inner.holder()) {
      ids.has(id)
    }
  }
}

// Each of `ids` is repealed, except for the `pending` ones, and every other row is as it was.
spec fn has_repealed(
  before: State,
  after: State,
  bill_id: Str,
  ids: Set<Text>,
  pending: SpecSet<Text>,
) -> Bool {
  identical(after.siblings, before.siblings)
    and keeps_schemes(before, after)
    and every key: (Text, Text) {
      if key.0 == bill_id and ids.has(key.1) and not pending.has(key.1) {
        before.provisions.row(key) is some(was)
          and after.provisions.row(key) is some(now)
          and now == Provision { ..was, text: now.text, note: now.note, is_repealed: true }
      } else {
        identical(after.provisions.row(key), before.provisions.row(key))
      }
    }
}

// `ids` have all their children among them. Only `parent`'s list and the list of sections have one
// of them without its parent.
spec fn is_branch_of(state: State, bill_id: Str, parent: Str, ids: Set<Text>) -> Bool {
  not is_linked(state)
    or (not ids.has(top) and not ids.has(groups_top) and every other: Text {
      every child: Text {
        if has_child(state, bill_id, other, child) {
          if ids.has(other) {
            ids.has(child)
          } else {
            other == parent or other == top or not ids.has(child)
          }
        }
      }
    })
}

// The rows of `ids` are gone, except for the `pending` ones, and every other row is as it was.
spec fn has_erased(
  before: State,
  after: State,
  bill_id: Str,
  ids: Set<Text>,
  pending: SpecSet<Text>,
) -> Bool {
  keeps_schemes(before, after) and every key: (Text, Text) {
    if key.0 == bill_id and ids.has(key.1) and not pending.has(key.1) {
      after.provisions.row(key) is none and after.siblings.row(key) is none
    } else {
      identical(after.provisions.row(key), before.provisions.row(key))
        and identical(after.siblings.row(key), before.siblings.row(key))
    }
  }
}

// `after` has no row for any of `ids`, and none of them in a list. It's otherwise like `before`.
spec fn is_without(before: State, after: State, bill_id: Str, ids: Set<Text>) -> Bool {
  keeps_schemes(before, after) and every key: (Text, Text) {
    if key.0 == bill_id and ids.has(key.1) {
      after.provisions.row(key) is none and after.siblings.row(key) is none
    } else {
      identical(after.provisions.row(key), before.provisions.row(key))
        and keeps_list_form(before, after, key)
        and every child: Text {
          has_child(after, key.0, key.1, child)
            == (has_child(before, key.0, key.1, child)
              and not (key.0 == bill_id and ids.has(child)))
        }
    }
  }
}

// If there's still a list under this key, it has its level, and has gained no repeat.
spec fn keeps_list_form(before: State, after: State, key: (Text, Text)) -> Bool {
  now = after.siblings.row(key) else return true
  before.siblings.row(key) is some(was)
    and now.level == was.level
    and if was.has_no_repeats() { now.has_no_repeats() }
}

proof fn erasing_keeps_shape(
  before: State,
  after: State,
  bill_id: Str,
  parent: Str,
  ids: Set<Text>,
) {
  require is_sound(before), is_branch_of(before, bill_id, parent, ids)
  require is_without(before, after, bill_id, ids)
  claim keeps_shape_and_repeals(before, after)

  // A branch goes whole, so no list is left without its parent, or with an id that has no row.
  prove every key: (Text, Text) { structure.lists_own_children(after, key) }
}

// Each child of one of `ids` is among them too, or else is `pending`.
spec fn has_all_children(state: State, bill_id: Str, ids: [Text], pending: [Text]) -> Bool {
  every parent in ids {
    every child: Text {
      if holds(state, bill_id, parent, child) { ids.has(child) or pending.has(child) }
    }
  }
}

// Each of `ids` but `outermost` has its parent or its group among them.
spec fn has_only_contents(state: State, bill_id: Str, outermost: Str, ids: [Text]) -> Bool {
  not is_linked(state) or every id in ids {
    id == outermost
      or (state.provisions.row((bill_id, id)) is some(provision)
        and (ids.has(provision.parent) or (provision.parent == top and ids.has(provision.group))))
  }
}
