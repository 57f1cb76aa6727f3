// The sheet as a page to print, with a box to tick for each handful of parts.
import markup
import ./parts { Code }
import ./plan_view { Shortage }
import ./sheet { Division, Package, Portion, Sheet }

const style: Html = embed "sheet_style.html"

pub fn page_of(sheet: Sheet, batch: Str) -> Html {
  var sections: List<Html> = [
    parts_table("From the shelf", sheet.shelf.flat_map(it => rows_of(it.part, it.portions))),
  ]
  for kit in sheet.kits {
    title = "{kit.count} × kit {kit.sku}, from {kit.supplier}"
    sections.push(parts_table(title, package_rows(kit)))
  }

  for supplier, loose in sheet.loose.group_by(it => it.supplier) {
    sections.push(parts_table("Loose parts from {supplier}", loose.flat_map(package_rows)))
  }

  sections.push(parts_table("Unavailable", sheet.unavailable.map(shortage_row)))
  """
    <!doctype html><html lang="en"><meta charset="utf-8"><title>Bench sheet</title>{style}
    <h1>Bench sheet</h1><p>Batch {batch}</p>{sections}</html>
    """
}

fn parts_table(title: Str, rows: List<Html>) -> Html {
  if rows.is_empty() { return "" }
  """
    <h2>{title}</h2>
    <table>
    <thead><tr><th></th><th>Part</th><th>Count</th><th>Bench</th><th>Job</th><th>In place of</th></tr></thead>
    <tbody>{rows}</tbody>
    </table>
    """
}

fn row(part: Code, count: Int, bench: Str, job: Str, replaces: Str) -> Html {
  "<tr><td>☐</td><td>{part}</td><td>{count}</td><td>{bench}</td><td>{job}</td><td>{replaces}</td></tr>"
}

fn rows_of(part: Code, portions: [Portion]) -> List<Html> {
  portions.map(it => {
    row(
      part,
      it.count,
      it.bench,
      Text(it.job),
      if it.listed == part { "" } else { Text(it.listed) },
    )
  })
}

fn package_rows(bought: Package) -> List<Html> {
  var rows = List<Html>()
  for Division { part, portions, spare, .. } in bought.parts {
    rows.append(rows_of(part, portions))
    if spare > 0 { rows.push(row(part, spare, "Spare, to the shelf", "", "")) }
  }

  rows
}

fn shortage_row(missing: Shortage) -> Html {
  row(missing.listed, missing.count, missing.bench, Text(missing.job), "")
}
