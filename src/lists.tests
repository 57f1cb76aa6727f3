import random
import server/scenarios
import ./helpers { hire, open_shop, with_server }

const one_band = `{"bench":"1","model":"4l60e","year":1998,"lines":[{"part":"band"}]}`

test "a part that's listed twice is added up" with scenarios {
  with_server(() => {
    bo = hire(open_shop("ann"), "bo")
    twice = one_band.replace(`}]`, `},{"part":"seal"},{"part":"BAND","quantity":2}]`)
    expect bo.put("/lists/ro-1", twice).status() == 204
    expect bo.get("/lists/RO-1").json_at("lines")
      == `[{"part":"BAND","quantity":3},{"part":"SEAL","quantity":1}]`
    expect bo.get("/lists").json_at("lists")
      == `[{"job":"RO-1","bench":"1","model":"4L60E","year":1998,"lines":2}]`

    too_many = bo.put("/lists/ro-2", twice.replace(":2}", ":999}"))
    expect too_many.status() == 400 and too_many.text_at("job") == "RO-2"
    expect bo.put("/lists/ro-2", one_band.replace(`{"part":"band"}`, "")).status() == 400
  })
}

test "only its author or the owner changes a list" with scenarios {
  with_server(() => {
    ann = open_shop("ann")
    (bo, cy) = (hire(ann, "bo"), hire(ann, "cy"))
    expect bo.put("/lists/1", one_band).status() == 204
    expect cy.put("/lists/1", one_band).body
      == `{"error":"not_yours","message":"someone else uploaded that list","job":"1"}`
    expect cy.delete("/lists/1").status() == 403

    expect ann.put("/lists/1", one_band.replace("1998", "1999")).status() == 204
    expect cy.get("/lists/1").int_at("year") == 1999
    expect bo.delete("/lists/1").status() == 204
    expect bo.get("/lists/1").status() == 404
  })
}

test "a shop has at most 200 open lists" with scenarios {
  with_server(() => {
    ann = open_shop("ann")
    for job in 0..200 { expect ann.put("/lists/{job}", one_band).status() == 204 }
    expect ann.put("/lists/another", one_band).text_at("error") == "quota"
    expect ann.put("/lists/0", one_band).status() == 204
  })
}

const header = "job,bench,model,year,part,quantity\n"

test "a spreadsheet's rows are grouped by job" with scenarios {
  with_server(() => {
    ann = open_shop("ann")
    file = "\u{feff}part,quantity,remark,job,bench,model,year\r\n"
      + "band, 1,\"burnt, cracked\",7,Left,4l60e,1998\r\n"
      + "seal,2,,8,Right,48re,\r\n"
      + ",,,,,,\r\n"
      + "seal,3,,7,Left,4L60E,1998\r\n"
    expect ann.post("/lists", file, :text).json_at("jobs") == `["7","8"]`
    expect ann.get("/lists/7").json_at("lines")
      == `[{"part":"BAND","quantity":1},{"part":"SEAL","quantity":3}]`
    expect ann.get("/lists/8").body
      == `{"bench":"Right","model":"48RE","lines":[{"part":"SEAL","quantity":2}]}`
  })
}

test "a spreadsheet with one fault saves nothing" with scenarios {
  with_server(() => {
    ann = open_shop("ann")
    bo = hire(ann, "bo")
    _ = ann.put("/lists/9", one_band)
    good = header + "7,1,4L60E,1998,band,1\n"
    expect bo.post("/lists", good + "7,1,4L60E,1999,seal,1\n", :text).text_at("job") == "7"
    expect bo.post("/lists", good + "8,1,4L60E,98,seal,1\n", :text).contains("line 3")
    expect bo.post("/lists", good + "9,1,4L60E,1998,seal,1\n", :text).status() == 403
    expect bo.post("/lists", good.replace("quantity", "qty"), :text).status() == 400
    expect bo.post("/lists", header, :text).status() == 400
    expect bo.get("/lists").int_at("lists.size") == 1
  })
}

test "a refusal that names a job has a code, like any other" with scenarios {
  with_server(() => {
    ann = open_shop("ann")
    expect ann.post("/lists", header, :text).text_at("error") == "bad_request"

    good = header + "7,Left,4L60E,1998,band,1\n"
    expect ann.post("/lists", good + "7,Right,4L60E,1998,seal,1\n", :text).body
      == `{"error":"bad_request","message":"the job's rows differ in bench, model or year","job":"7"}`
    expect ann.post("/lists", good + "7,Left,4L60E,1998,band,999\n", :text).body
      == `{"error":"bad_request","message":"a list has at most 999 of one part","job":"7"}`
    more = List.filled_by(150, part => "7,Left,4L60E,1998,{part},1\n").join("")
    expect ann.post("/lists", good + more, :text).body
      == `{"error":"bad_request","message":"a list has 1 to 150 different parts","job":"7"}`
    expect ann.post("/lists", header + more, :text).status() == 200
  })
}

// Job 101 lists A to D, with these descriptions of B and C.
fn described(second: Str, third: Str, ending: Str) -> Text {
  rows: List<Text> = [
    "job,bench,model,year,part,quantity,description",
    "101,Left,4L60E,1999,A,1,seal",
    "101,Left,4L60E,1999,B,1,{second}",
    "101,Left,4L60E,1999,C,1,{third}",
    "101,Left,4L60E,1999,D,1,band",
  ]

  rows.join(ending) + ending
}

test "ditto marks are refused, and a spreadsheet's quotes are read" with scenarios {
  with_server(() => {
    (ann, ending) = (open_shop("ann"), each("\n", "\r\n"))
    refusal = ann.post("/lists", described(`"`, `"`, ending), :text)
    expect refusal.status() == 400 and refusal.text_at("message").contains("line 3")
    expect ann.get("/lists/101").status() == 404

    saved = described(`"1/2"" seal, front"`, `""""`, ending)
    expect ann.post("/lists", saved, :text).status() == 200
    expect ann.get("/lists/101").int_at("lines.size") == 4
  })
}

const one_line_cells: List<Text> = ["seal", `"a, b; c"`, `"1/2"" seal"`, `""""`]

// Each of these runs past the end of its line, whether or not some later quote closes it.
const broken_cells: List<Text> = [
  `"`,
  `"worn`,
  `"""`,
  "\"a\nb\"",
  "\"a\r\nb\"",
  "\"a\rb\"",
  "\"\n\"",
  "\"a\r\"",
]

test "a file gives a row for each line, or names the first that breaks a cell" (seed: u64) {
  var rng = random.new(seed), first_broken: Int? = none
  (separator, ending) = ([",", ";", "\t"][rng.below(3)], ["\n", "\r\n"][rng.below(2)])
  (column, row_count) = (rng.below(7), 1 + rng.below(5))
  var file = Text(["", "\u{feff}"][rng.below(2)])
  for row in 0..=row_count {
    plain = if row == 0 { Text(header.trim()) } else { "7,Left,48RE,2004,P{row},1" }
    var cells = plain.split(',').map(cell => Text(cell))
    is_broken = rng.below(4) == 0
    if is_broken { first_broken = first_broken else (file.count("\n") + 1) }
    choices = if is_broken { broken_cells } else { one_line_cells }
    cells.insert(column, choices[rng.below(choices.size)])
    file.add(cells.join(separator) + ending.repeat(1 + rng.below(2)))
  }

  rows = read_rows(file) catch e {
    expect e.status == 400
    expect first_broken is some(line) and e.public_message().ends_with("line {line}")
    return
  }

  expect first_broken is none
  expect rows.map(row => Text(row.part)) == List.filled_by(row_count, at => "P{at + 1}")
}
