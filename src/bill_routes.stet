// The routes for whole bills. Everyone in the office shares them.
import error
import json { Json }
import server/http { Created, Reply, Request, Response, SignedIn, Staff }
import server/verbs { Verbs }
import ./drafting/freezing
import ./language { Both, Language }
import ./name { Name }
import ./passage
import ./rendering
import ./state { Bill, Title, database }

// For routes that may touch every provision. The largest bill takes longer than the default allows.
pub const whole_bill = http.Options { cpu: 20s }

pub fn add_routes(edit router: http.Router<Text>) {
  router.read("GET /bills", list)
  router.write("POST /bills", create)
  router.read("GET /bills/:bill_id", show)
  router.write("PUT /bills/:bill_id/title", set_title)
  router.write("POST /bills/:bill_id/freeze", freeze)
  router.with(whole_bill, group => {
    group.read("GET /bills/:bill_id/text/:language", render)
    group.write("DELETE /bills/:bill_id", delete)
  })
}

data Summary is Json { id: Text, title: Both<Title>, scheme: Name, is_frozen: Bool }

fn summary(id: Str, bill: Bill) -> Summary {
  Summary { id, title: bill.title, scheme: bill.scheme, is_frozen: bill.is_frozen }
}

type PageSize = Int where 1 <= it <= 200
data Wanted is http.Query { from: Text = "", limit: PageSize = 50 }
data Page { bills: List<Summary>, next: Text? }
Page is Json { writes_null = true }

fn list(_: SignedIn<Text>, request: Request, wanted: Wanted) -> Page {
  database.read(request, state => {
    page = state.bills.all().page(wanted.from, wanted.limit, (id, bill) => summary(id, bill))
    Page { bills: page.items, next: page.next }
  })
}

data NewBill is Json { title: Both<Title>, scheme: Name }

fn create(caller: SignedIn<Text>, request: Request, new: NewBill) -> Response {
  passage.refuse_controls(new.title.en + new.title.fr)
  database.write(request, caller, (state, tx) => {
    error.check(state.schemes.has(new.scheme), "There's no such scheme.", code: "unknown_scheme")
    (id, bill) = (tx.new_id(), Bill { title: new.title, scheme: new.scheme })
    state.bills.insert(id, bill)
    Created(summary(id, bill)).respond()
  })
}

fn show(_: SignedIn<Text>, request: Request, bill_id: Str) -> Summary {
  database.read(request, state => summary(bill_id, state.bill(bill_id)))
}

fn render(_: SignedIn<Text>, request: Request, bill_id: Str, language: Language) -> Response {
  claim before http.text(_, body) {
    any rendering.bill_text(_, bill, asked) returned text {
      bill == bill_id and asked == language and text == body
    }
  }

  http.text(200, database.read(request, state => rendering.bill_text(state, bill_id, language)))
}

fn set_title(
  caller: SignedIn<Text>,
  request: Request,
  bill_id: Str,
  title: Both<Title>,
) -> Response {
  passage.refuse_controls(title.en + title.fr)
  database.write(request, caller, (state, _) => {
    state.bills.put(bill_id, Bill { ..state.bill(bill_id), title })
    http.empty(204)
  })
}

// A freeze can't be undone, so it's for the administrator.
fn freeze(caller: Staff<Text>, request: Request, bill_id: Str) -> Response {
  database.write(request, caller, (state, _) => {
    freezing.freeze(edit state, bill_id)
    http.empty(204)
  })
}

// Nothing brings a bill back, so this is too.
fn delete(caller: Staff<Text>, request: Request, bill_id: Str) -> Response {
  database.write(request, caller, (state, _) => {
    freezing.delete_bill(edit state, bill_id)
    http.empty(204)
  })
}
