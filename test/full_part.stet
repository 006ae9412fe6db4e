// A bill with a Part that's full, and more sections in all than one parent can have.
import ./grouped_bill

fn main() { grouped_bill.exercise(other_sections: 2_600, text_count: 10) }
