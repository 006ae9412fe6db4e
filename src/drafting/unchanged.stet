// What an edit leaves as it was. Only claims use this.
import ../state { State }

// An edit to a draft needs this to show that it changes no frozen number.
pub spec fn leaves_other_bills(before: State, after: State, bill_id: Str) -> Bool {
  every key: (Text, Text) {
    key.0 == bill_id
      or (identical(after.siblings.row(key), before.siblings.row(key))
        and identical(after.provisions.row(key), before.provisions.row(key)))
  }
}

pub spec fn keeps_schemes(before: State, after: State) -> Bool {
  identical(after.schemes, before.schemes) and every bill_id: Text {
    after.bills.row(bill_id)?.scheme == before.bills.row(bill_id)?.scheme
  }
}
