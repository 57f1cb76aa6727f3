// What an accepted batch gives the shop: an order for each supplier, and a sheet for the benches.
import csv
import error
import server/http { Request, Response, SignedIn }
import server/page
import server/sheets
import server/verbs { Verbs }
import ./access
import ./batches
import ./deliveries
import ./parts { Label }
import ./plan_view { Order }
import ./sheet { Sheet }
import ./sheet_page
import ./state { database }

pub fn add_routes(edit router: http.Router<Text>) {
  router.with(http.Options { cpu: 5s, memory: 768 << 20 }, group => {
    group.read("GET /batches/:id/orders/:supplier", download_order)
    group.read("GET /batches/:id/sheet", show_sheet)
    group.stream("GET /batches/:id/sheet.html", print_sheet)
  })
}

fn order_file(order: Order) -> csv.Writer {
  var file = csv.Writer.for_people(',', [:words])
  file.write_row(["sku", "quantity", "price", "cost"])
  for line in order.lines {
    file.write_row([Text(line.sku), "{line.count}", line.price.text(), line.cost.text()])
  }

  file
}

fn download_order(caller: SignedIn<Text>, request: Request, id: Str, supplier: Label) -> Response {
  database.read(request, state => {
    orders = plan_view.orders_of(batches.find(state, access.owner(state, caller), id).plan)
    order = orders.first_where(it => it.supplier == supplier) else fail error.not_found()
    sheets.download("{supplier}-{id}.csv", order_file(order))
  })
}

fn show_sheet(caller: SignedIn<Text>, request: Request, id: Str) -> Sheet {
  database.read(request, state => {
    sheet.sheet_of(batches.find(state, access.staff(state, caller), id).plan)
  })
}

fn print_sheet(caller: SignedIn<Text>, edit out: http.Stream, request: Request, id: Str) {
  (divided, losses) = database.read(request, state => {
    viewer = access.staff(state, caller)
    (sheet.sheet_of(batches.find(state, viewer, id).plan), deliveries.losses(state, viewer, id))
  })

  page.send_with(edit out, 200, [], to => sheet_page.write_page(edit to, divided, losses, id))
}
