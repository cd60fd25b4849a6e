// A reader's routes, which are all about their own inbox.
import server/http { Request }
import server/verbs { Verbs }
import ./access { Reader }
import ./inbox
import ./state { database }

pub fn add_routes(edit router: http.Router<Text>) { router.read("GET /inbox", show_inbox) }

type PageSize = Int where 1 <= it <= 100
data Wanted is http.Query { from: Text = "", limit: PageSize = 20 }

fn show_inbox(reader: Reader, request: Request, wanted: Wanted) -> inbox.Page {
  database.read(request, state => inbox.page(state, reader.id, wanted.from, wanted.limit))
}
