// Runs generated steps on the server and on a plain model, and compares what they say. The model
// lists rights one by one, in the small world of world.tests.
import json
import random
import server/scenarios { move_clock, power_loss, start, wait }
import ./scenes { add_contract, ask, brief, by_ref, offer, reconnect, search, send, with_titles }
import ./typing { draw, retyped }
import ./world { Block, Right, Scope }

type Ref = a | b | c | d | e | f | g | h | i | j
type Title = dune | emma
type Kind = contract | offer | brief_offer
type Ending = sign | withdraw | void

type Step =
  | deal(Kind, Ref, Title, Scope)
  | again(Kind, Ref)                     // with the terms as the server said them back
  | free_piece(Kind, Ref, position: u8)  // of the answer for Dune
  | end(Ref, Ending)
  | an_hour_passes
  | power_fails

type Steps = List<Step> where it.size <= 16

// ## The model

data Row { ref: Ref, title: Title, block: Block, status: Text, is_brief: Bool }
type Model { rows: List<Row> = [] }

fn Row.new(kind: Kind, ref: Ref, title: Title, block: Block) -> Row {
  status = if kind is :contract { "signed" } else { "open" }
  Row { ref, title, block, status, is_brief: kind is :brief_offer }
}

fn Row.name(self) -> Text {
  "{if @status == "open" { "offer" } else { "contract" }} {@ref.name}"
}

fn Row.blocks(self, title: Title, wanted: Block, right: Right) -> Bool {
  @status is "open" | "signed"
    and @title == title
    and (wanted.is_exclusive or @block.is_exclusive)
    and @block.has(right)
}

fn Row.part_held(self, wanted: Row) -> List<Right> {
  wanted.block.rights().filter(right => @blocks(wanted.title, wanted.block, right))
}

fn Row.reply(self) -> Text {
  "{@ref.name} {@status}{if @status == "open" { "…" } else { "" }}"
}

fn Model.row(self, ref: Ref) -> Row? { @rows.first_where(row => row.ref == ref) }

fn Model.blockers(self, new: Row) -> List<Row> {
  @rows.filter(row => not row.part_held(new).is_empty()).sorted_by(row => Int(row.ref))
}

fn Model.add(edit self, new: Row) -> Text {
  if @row(new.ref) is some(known) {
    is_repeat = (known.title, known.block) == (new.title, new.block)
      and (new.status == "open" or known.status is "signed" | "voided")
    return if is_repeat { known.reply() } else { "ref_in_use" }
  }

  blockers = @blockers(new)
  if not blockers.is_empty() {
    return "refused by {blockers.map(row => row.name()).join(", ")}"
  }

  @rows.push(new)
  new.reply()
}

fn Model.end(edit self, ref: Ref, ending: Ending) -> Text {
  edit row = @rows.first_where(each_row => each_row.ref == ref) else return "unknown_ref"
  (from, to) = match ending {
    :sign => ("open", "signed")
    :withdraw => ("open", "withdrawn")
    :void => ("signed", "voided")
  }

  if row.status == from { row.status = to }
  if row.status == to { row.reply() } else { "wrong_status" }
}

// ## Comparing

// The model, and what the server has said that a later step can send back.
type Run { model: Model = Model {}, said: Map<Ref, Text> = Map(), free: List<Text> = [] }

fn Run.take_step(edit self, id: Int, step: Step) {
  match step {
    :deal(kind, ref, title, scope) =>
      @add(id, kind, Row(kind, ref, title, scope.block()), scope.text())
    :again(kind, ref) => if @model.row(ref) is some(known) {
      @add(
        id,
        kind,
        Row(kind, ref, known.title, known.block),
        @said.get(ref) else panic("it was accepted"),
      )
    }
    :free_piece(kind, ref, position) => if not @free.is_empty() {
      terms = copy @free[position % @free.size]
      @add(id, kind, Row(kind, ref, :dune, world.read(terms)), terms)
    }
    :end(ref, ending) => {
      expect brief(reply_to(id, by_ref(id, ending.name, ref.name)))
        == "{id} {@model.end(ref, ending)}"
    }
    :an_hour_passes => {
      for edit row in @model.rows {
        if row.status == "open" and row.is_brief { row.status = "expired" }
      }

      move_clock(1h)
    }
    :power_fails => {
      power_loss()
      start([])
      reconnect("ann")
      reconnect("bo")
    }
  }
}

fn reply_to(id: Int, request: Text) -> Text {
  // The other lines end earlier offers' calls.
  lines = send("ann", [request]).filter(line => json.parse(line).at("id").int() == id)
  expect lines.size == 1
  lines[0]
}

fn Run.add(edit self, id: Int, kind: Kind, new: Row, terms: Text) {
  var rng = random.new(id)
  title = retyped(new.title.name, edit rng)
  typed = retyped(terms, edit rng)
  line = reply_to(id, match kind {
    :contract => add_contract(id, new.ref.name, typed, title)
    :offer => offer(id, new.ref.name, typed, title, 1000h)
    :brief_offer => offer(id, new.ref.name, typed, title, 1h)
  })

  expect brief(line) == "{id} {@model.add(new)}"
  reply = json.parse(line)
  match reply.at("type").text() {
    "deal" => {
      expect world.read(reply.at("terms").text()) == new.block
      @said[new.ref] = reply.at("terms").text()
    }
    "refused" => {
      parts = reply.at("in_the_way").items().map(part => rights_in(part.at("terms"), new.block))
      expect parts == @model.blockers(new).map(row => row.part_held(new))
    }
    else => {}
  }
}

// Lists the single rights in a piece of what was wanted.
fn rights_in(terms: json.Node, wanted: Block) -> List<Right> {
  piece = world.read(terms.text())
  expect piece.is_exclusive == wanted.is_exclusive
  piece.rights()
}

fn Run.compare_answers(edit self, question: Scope) {
  lines = send("bo", [search(1, question.text())])
  expect lines.size == 3
  for title in Title.all {
    @model.compare_answer(title, question.block(), lines[Int(title)])
  }

  @free = json.parse(lines[0]).at("free").items().map(piece => Text(piece.text()))
}

fn Model.compare_answer(self, title: Title, question: Block, line: Str) {
  answer = json.parse(line)
  expect answer.at("title").text().lower_ascii() == title.name
  var covered = List<Right>()
  for piece in answer.at("free").items() {
    for right in rights_in(piece, question) {
      expect not @rows.any(row => row.blocks(title, question, right))
      covered.push(right)
    }
  }

  for piece in answer.at("taken").items() {
    name = "{piece.at("held_by").at("kind").text()} {piece.at("held_by").at("ref").text()}"
    holder = @rows.first_where(row => row.name() == name) else panic("there's no {name}")
    for right in rights_in(piece.at("terms"), question) {
      expect holder.blocks(title, question, right)

      // An offer is only named for a right that no contract holds.
      expect holder.status == "signed"
        or not @rows.any(row => row.status == "signed" and row.blocks(title, question, right))
      covered.push(right)
    }
  }

  expect covered.sorted() == question.rights()
}

// Takes each step, and then asks its question.
fn compare(steps: [(Step, Scope)]) {
  with_titles(() => {
    var run = Run {}
    for id, (step, question) in steps {
      {
        run.take_step(id, step)
        run.compare_answers(question)
      } catch e {
        panic("a bad reply: {e}")
      }
    }
  })
}

test "the server agrees with a plain model" (steps: Steps, question: Scope) with scenarios {
  set_time_limit(120s)
  compare(steps.map(step => (step, question)))
}

// Generated steps are few and alike, so they seldom pile up deals that cut across each other.
test "the server agrees with a plain model over longer runs" with scenarios {
  set_time_limit(120s)
  var rng = random.new(each(0..24))
  compare(List.filled_by(40, _ => (draw_step(edit rng), draw_scope(edit rng))))
}

fn draw_scope(edit rng: random.Rng) -> Scope {
  Scope {
    is_exclusive: rng.chance(0.6),
    language: rng.below(8),
    format: rng.below(8),
    territory: rng.below(8),
    period: rng.below(8),
  }
}

fn draw_step(edit rng: random.Rng) -> Step {
  kind = draw(edit rng, Kind.all)
  ref = draw(edit rng, Ref.all)
  match rng.below(20) {
    0..=8 => :deal(kind, ref, :dune, draw_scope(edit rng))
    9 => :deal(kind, ref, :emma, draw_scope(edit rng))
    10..=11 => :again(kind, ref)
    12..=13 => :free_piece(kind, ref, u8(rng.below(256)))
    14..=17 => :end(ref, draw(edit rng, Ending.all))
    18 => :an_hour_passes
    else => :power_fails
  }
}
