// A bill with Parts that has as many provisions and as much text as the quotas allow. It takes
// several minutes. After `stet build`, run it from the project's top:
//
//     PROGRAM=$PWD/tmp/main DATA=$(mktemp -d) PORT=8091 URL=http://127.0.0.1:8091 \
//       stet run slow/largest_grouped_bill.stet
import /test/grouped_bill

fn main() {
  grouped_bill.exercise(other_sections: 14_996, text_count: 158)
}
