// A settled auction's parts list as a spreadsheet, for whoever sets up the log store's filters.
import csv
import server/backend
import server/http { Request, SignedIn }
import server/sheets
import server/verbs { Verbs }
import ../share/lots
import ./ledger { Ledger }
import ./state { State, database }

pub fn add_route(edit router: backend.Router) {
  router.read("GET /auctions/:id/parts.csv", (_: SignedIn<Text>, request: Request, id: Str) => {
    database.read(request, db => download(db, id))
  })
}

pub fn download(db: State, id: Str) -> http.Response {
  match db.auctions.get(id) {
    some(auction) if auction.stage is :settled(_) =>
      sheets.download("parts.csv", sheet_of(auction.ledger))
    else => http.empty(404)
  }
}

fn sheet_of(book: Ledger) -> csv.Writer {
  var sheet = csv.Writer.for_people(',', [
    :general, :words, :words, :words, :general, :words, :words, :general, :words,
  ])
  sheet.write_row([
    "Part", "Action", "Section", "Pattern", "MB a day", "Example", "Name", "Order", "Except",
  ])
  in_order = lots.by_selector(book.lots).map(lot => lot.number)
  for lot in book.lots {
    action = if book.is_short(lot) { "remove" } else { "keep" }
    example = lot.examples.first() else ""
    name = lot.selector?.name else ""
    order = in_order.find(lot.number).map(index => "{index + 1}") else ""

    // A spreadsheet could take "3, 4" for a date.
    exceptions = lot.exceptions.map(number => "{number}").join("; ")
    sheet.write_row([
      "{lot.number}",
      action,
      lot.section,
      lot.pattern,
      "{lot.volume}",
      example,
      name,
      order,
      exceptions,
    ])
  }

  sheet
}
