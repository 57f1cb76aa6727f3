// The sheet as a page to print, with a box to tick for each handful of parts. The largest pages
// don't fit in a request's memory, so they're sent a row at a time.
import markup
import server/page { BodyWriter }
import ./parts { Code }
import ./sheet { Division, Package, Portion, Sheet }
import ./shortfall { Loss }

const style: Html = embed "sheet_style.html"

pub fn write_page(edit to: BodyWriter, sheet: Sheet, losses: [Loss], batch: Str) {
  to.add("""
    <!doctype html><html lang="en"><meta charset="utf-8"><title>Bench sheet</title>{style}
    <h1>Bench sheet</h1><p>Batch {batch}</p>
    """)

  write_losses(edit to, losses)
  write_table(edit to, "From the shelf", sheet.shelf.flat_map(it => rows_of(it.part, it.portions)))
  for kit in sheet.kits {
    write_table(edit to, "{kit.count} × kit {kit.sku}, from {kit.supplier}", package_rows(kit))
  }

  for supplier, loose in sheet.loose.group_by(it => it.supplier) {
    write_table(edit to, "Loose parts from {supplier}", loose.flat_map(package_rows))
  }

  write_table(edit to, "Unavailable", sheet.unavailable.map(it => {
    Row { part: it.listed, count: it.count, bench: it.bench, job: Text(it.job) }
  }))

  to.add("</html>")
}

// These have no boxes, since there's nothing to hand out.
fn write_losses(edit to: BodyWriter, losses: [Loss]) {
  if losses.is_empty() { return }
  to.add("""
    <h2>Didn't come</h2>
    <table>
    <thead><tr><th></th><th>Part</th><th>Count</th><th>Bench</th><th>Job</th><th>In place of</th><th>Item</th></tr></thead>
    <tbody>
    """)

  for Loss { supplier, sku, part, job, bench, listed, count } in losses {
    replaces = in_place_of(listed, part)
    to.add(
      "<tr><td></td><td>{part}</td><td>{count}</td><td>{bench}</td><td>{job}</td><td>{replaces}</td><td>{sku}, from {supplier}</td></tr>"
    )
  }

  to.add("</tbody></table>")
}

fn in_place_of(listed: Code, part: Code) -> Text {
  if listed == part { "" } else { Text(listed) }
}

data Row { part: Code, count: Int, bench: Text, job: Text = "", replaces: Text = "" }

fn write_table(edit to: BodyWriter, title: Str, rows: [Row]) {
  if rows.is_empty() { return }
  to.add("""
    <h2>{title}</h2>
    <table>
    <thead><tr><th></th><th>Part</th><th>Count</th><th>Bench</th><th>Job</th><th>In place of</th></tr></thead>
    <tbody>
    """)

  for Row { part, count, bench, job, replaces } in rows {
    to.add(
      "<tr><td>☐</td><td>{part}</td><td>{count}</td><td>{bench}</td><td>{job}</td><td>{replaces}</td></tr>"
    )
  }

  to.add("</tbody></table>")
}

fn rows_of(part: Code, portions: [Portion]) -> List<Row> {
  portions.map(it => {
    replaces = in_place_of(it.listed, part)
    Row { part, count: it.count, bench: it.bench, job: Text(it.job), replaces }
  })
}

fn package_rows(bought: Package) -> List<Row> {
  var rows = List<Row>()
  for Division { part, portions, spare, .. } in bought.parts {
    rows.append(rows_of(part, portions))
    if spare > 0 {
      rows.push(Row { part, count: spare, bench: "Spare, to the shelf" })
    }
  }

  rows
}
