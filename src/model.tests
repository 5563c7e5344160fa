// Runs generated steps on the server and on a plain model, and compares what they say. The model
// lists rights one by one, and reads the server's words without its parser.
import json
import server/scenarios { move_clock, power_loss, start, wait }
import ./scenes { add_contract, ask, by_ref, offer, reconnect, search, send, with_titles }

type Choice = first | second | both
data Scope { is_exclusive: Bool, language: Choice, format: Choice, territory: Choice, year: Choice }
type Ref = a | b | c | d
type Title = dune | emma
data Wanted { ref: Ref, title: Title, scope: Scope }
type Ending = sign | withdraw | void

type Step =
  | contract(Wanted)
  | offer(Wanted, is_brief: Bool)
  | end(Ref, Ending)
  | an_hour_passes
  | power_fails

type Steps = List<Step> where it.size <= 16

// ## Words

fn Choice.words(self, first: Str, second: Str) -> Text {
  match self {
    :first => first
    :second => second
    :both => "{first} and {second}"
  }
}

fn Scope.text(self) -> Text {
  [
    if @is_exclusive { "exclusive " } else { "non-exclusive " },
    "{@language.words("French", "German")} {@format.words("audio", "ebook")}, ",
    "{@territory.words("Canada", "Haiti")}, ",
    if @year is :second { "from 2031-01-01 " } else { "from 2030-01-01 " },
    if @year is :first { "through 2030-12-31" } else { "through 2031-12-31" },
  ].join("")
}

// Lists the single rights in some terms, as in "French audio Haiti 2030".
fn rights_in(terms: Str) -> List<Text> {
  var all = List<Text>()
  for language in ["French", "German"] {
    for format in ["audio", "ebook"] {
      for territory in ["Canada", "Haiti"] {
        for year in ["2030", "2031"] {
          words = [language, format, territory, year]
          if words.all(word => terms.contains(word)) { all.push(words.join(" ")) }
        }
      }
    }
  }

  all
}

// ## The model

data Row { wanted: Wanted, status: Text, is_brief: Bool }
type Model { rows: List<Row> = [] }

fn Row.name(self) -> Text {
  "{if @status == "open" { "offer" } else { "contract" }} {@wanted.ref.name}"
}

fn Row.blocks(self, title: Title, scope: Scope, right: Str) -> Bool {
  @status is "open" | "signed"
    and @wanted.title == title
    and (scope.is_exclusive or @wanted.scope.is_exclusive)
    and rights_in(@wanted.scope.text()).has(right)
}

fn Row.reply(self) -> Text {
  "{@wanted.ref.name} {@status}{if @status == "open" { "…" } else { "" }}"
}

fn Model.add(edit self, new: Row) -> Text {
  if @rows.first_where(row => row.wanted.ref == new.wanted.ref) is some(known) {
    is_repeat = known.wanted == new.wanted and (new.status == "open" or known.status == "signed")
    return if is_repeat { known.reply() } else { "ref_in_use" }
  }

  Wanted { title, scope, .. } = new.wanted
  blockers =
    @rows.filter(row => rights_in(scope.text()).any(right => row.blocks(title, scope, right)))
  if not blockers.is_empty() {
    return "refused by {blockers.sorted_by(row => Int(row.wanted.ref)).map(row => row.name()).join(", ")}"
  }

  @rows.push(new)
  new.reply()
}

fn Model.end(edit self, ref: Ref, ending: Ending) -> Text {
  edit row = @rows.first_where(each_row => each_row.wanted.ref == ref) else return "unknown_ref"
  (from, to) = match ending {
    :sign => ("open", "signed")
    :withdraw => ("open", "withdrawn")
    :void => ("signed", "voided")
  }

  if row.status == from { row.status = to }
  if row.status == to { row.reply() } else { "wrong_status" }
}

// ## Comparing

fn take_step(edit model: Model, id: Int, step: Step) {
  (request, expected) = match step {
    :contract(wanted) => (
      add_contract(id, wanted.ref.name, wanted.scope.text(), wanted.title.name),
      model.add(Row { wanted, status: "signed", is_brief: false }),
    )
    :offer(wanted, is_brief) => (
      offer(
        id,
        wanted.ref.name,
        wanted.scope.text(),
        wanted.title.name,
        if is_brief { 1h } else { 24h },
      ),
      model.add(Row { wanted, status: "open", is_brief }),
    )
    :end(ref, ending) => (by_ref(id, ending.name, ref.name), model.end(ref, ending))
    :an_hour_passes => {
      for edit row in model.rows {
        if row.status == "open" and row.is_brief { row.status = "expired" }
      }

      return move_clock(1h)
    }
    :power_fails => {
      power_loss()
      start([])
      reconnect("ann")
      return reconnect("bo")
    }
  }

  // The other lines end earlier offers' calls.
  expect ask("ann", [request]).filter(line => line.starts_with("{id} ")) == ["{id} {expected}"]
}

fn compare_answers(model: Model, title: Title, scope: Scope) {
  answer = json.parse(send("bo", [search(1, scope.text(), [title.name])])[0])
  var covered = List<Text>()
  for piece in answer.at("free").items() {
    for right in rights_in(piece.text()) {
      expect not model.rows.any(row => row.blocks(title, scope, right))
      covered.push(right)
    }
  }

  for piece in answer.at("taken").items() {
    holder = "{piece.at("held_by").at("kind").text()} {piece.at("held_by").at("ref").text()}"
    for right in rights_in(piece.at("terms").text()) {
      expect model.rows.any(row => row.name() == holder and row.blocks(title, scope, right))
      covered.push(right)
    }
  }

  expect covered.sorted() == rights_in(scope.text())
}

test "the server agrees with a plain model" (steps: Steps, question: Scope) with scenarios {
  set_time_limit(120s)
  with_titles(() => {
    var model = Model {}
    for id, step in steps {
      take_step(edit model, id, step)
      compare_answers(model, :dune, question) catch e { panic("a bad answer: {e}") }
    }
  })
}
