// Runs generated steps on the server and on a plain model, and compares what they say. The model
// lists rights one by one, in the small world of world.tests.
import json
import random
import server/scenarios { move_clock }
import ./scenes {
  add_contract, amend, amendment, brief, by_ref, contract_for, offer, offer_for,
  restart_after_power_loss, search, send, sign, with_titles,
}
import ./typing { draw, retyped }
import ./world { Block, Right, Scope }

type Ref = a | b | c | d | e | f | g | h | i | j
type Title = dune | emma
type Kind = contract | offer | brief_offer
type Ending = sign | withdraw | void

type Scopes = List<Scope> where 1 <= it.size <= 3
type Hold = long | short
type Edit = replace(Scopes, Hold?) | release(Scope, Hold?) | hold(Hold)

type Step =
  | deal(Kind, Ref, Title, Scopes)
  | again(Kind, Ref)  // with the grants as the server said them back, reversed
  | as_at_first(Kind, Ref)
  | free_piece(Kind, Ref, position: u8)  // of the answer for Dune
  | end(Ref, Ending)
  | sign_first_revision(Ref)
  | amend(Ref, Edit, is_stale: Bool)
  | amend_again(position: u8)  // among those that were sent, from the latest
  | an_hour_passes
  | power_fails

type Steps = List<Step> where it.size <= 16

data Amendment { ref: Ref, revision: Int, asked: Edit }

fn Edit.new_hold(self) -> Hold? {
  match self {
    :replace(_, hold) | :release(_, hold) => hold
    :hold(hold) => hold
  }
}

// The order of grants makes no difference.
fn Amendment.means_the_same(self, other: Amendment) -> Bool {
  @revision == other.revision
    and @asked.new_hold() == other.asked.new_hold()
    and match (@asked, other.asked) {
      (:replace(ours, _), :replace(theirs, _)) => has_same_items(ours, theirs)
      (:release(ours, _), :release(theirs, _)) => ours.block().rights() == theirs.block().rights()
      else => @asked == other.asked
    }
}

fn has_same_items<T: Equal>(ours: [T], theirs: [T]) -> Bool {
  ours.size == theirs.size and ours.all(item => theirs.has(item))
}

// ## The model

data Row {
  ref: Ref,
  title: Title,
  blocks: List<Block>,
  first_blocks: List<Block>,
  status: Text,
  is_brief: Bool,
  amendments: List<Amendment> = [],
}

type Model { rows: List<Row> = [] }

fn Row.new(kind: Kind, ref: Ref, title: Title, blocks: List<Block>) -> Row {
  status = if kind is :contract { "signed" } else { "open" }
  Row { ref, title, blocks, first_blocks: blocks, status, is_brief: kind is :brief_offer }
}

fn Row.revision(self) -> Int { 1 + @amendments.size }

// Lists each right, and whether it's exclusive.
fn rights_of(blocks: [Block]) -> List<(Right, Bool)> {
  blocks.flat_map(block => block.rights().map(right => (right, block.is_exclusive))).sorted()
}

fn has_a_right_twice(blocks: [Block]) -> Bool {
  rights = blocks.flat_map(block => block.rights())
  Set.of(rights).size < rights.size
}

fn Row.name(self) -> Text {
  "{if @status == "open" { "offer" } else { "contract" }} {@ref.name}"
}

// Returns the grants that the wanted one can't share a right with.
fn Row.against(self, title: Title, wanted: Block) -> List<Block> {
  if @status is not "open" | "signed" or @title != title { return [] }
  @blocks.filter(held => wanted.is_exclusive or held.is_exclusive)
}

fn Row.parts_held(self, new: Row) -> List<(Text, List<(Right, Bool)>)> {
  new.blocks
    .flat_map(wanted => @against(new.title, wanted).map(held => {
      (@name(), rights_of([wanted]).filter(right => held.has(right.0)))
    }))
    .filter(part => not part.1.is_empty())
}

fn Row.summary(self) -> Text {
  "{@ref.name} {@status}{if @revision() == 1 { "" } else { " r{@revision()}" }}"
}

fn Row.reply(self) -> Text { "{@summary()}{if @status == "open" { "…" } else { "" }}" }

fn Model.row(self, ref: Ref) -> Row? { @rows.first_where(row => row.ref == ref) }

fn Model.blockers(self, new: Row) -> List<Row> {
  @rows
    .filter(row => row.ref != new.ref and not row.parts_held(new).is_empty())
    .sorted_by(row => Int(row.ref))
}

// Returns the refusal that the deal should get, if any, and checks the entries in the server's.
fn Model.refusal(self, new: Row, reply: json.Doc) -> Text? {
  blockers = @blockers(new)
  if blockers.is_empty() { return none }
  entries = reply.at("in_the_way").items().map(entry => {
    (holder_of(entry), rights_of([world.read(entry.at("terms").text())]))
  })

  expect entries.sorted() == blockers.flat_map(row => row.parts_held(new)).sorted()
  "refused by {blockers.map(row => row.name()).join(", ")}"
}

fn Model.add(edit self, new: Row, reply: json.Doc) -> Text {
  if has_a_right_twice(new.blocks) { return "bad_terms" }
  if @row(new.ref) is some(known) {
    is_repeat = known.title == new.title
      and (has_same_items(new.blocks, known.blocks)
        or has_same_items(new.blocks, known.first_blocks))
      and (new.status == "open" or known.status is "signed" | "voided")
    return if is_repeat { known.reply() } else { "ref_in_use" }
  }

  if @refusal(new, reply) is some(refusal) { return refusal }
  @rows.push(new)
  new.reply()
}

fn Model.amend(edit self, sent: Amendment, reply: json.Doc) -> Text {
  position = @rows.find_where(each_row => each_row.ref == sent.ref) else return "unknown_ref"
  var row = @rows[position]
  hold = sent.asked.new_hold()
  if sent.asked is :replace(scopes, _) { row.blocks = scopes.map(scope => scope.block()) }
  if has_a_right_twice(row.blocks) { return "bad_terms" }
  if sent.asked is :release(scope, _) and not scope.is_exclusive { return "bad_terms" }
  if row.amendments.last() is some(last) and last.means_the_same(sent) { return row.summary() }
  if row.status != "open" and (row.status != "signed" or hold is not none) { return "wrong_status" }
  if sent.revision != row.revision() { return "stale_revision" }

  if sent.asked is :release(scope, _) {
    held = rights_of(row.blocks)
    released = scope.block()
    left = held.filter(right => not released.has(right.0))
    if left.is_empty() or left == held { return "bad_terms" }
    if row.blocks.sum(block => pieces_left(block, released)) > 100 { return "bad_terms" }

    // How it's cut up is for the server to say.
    row.blocks = grants_in(reply).map(grant => world.read(grant))
    expect rights_of(row.blocks) == left
  }

  if @refusal(row, reply) is some(refusal) { return refusal }
  if hold is some(length) { row.is_brief = length is :short }
  row.amendments.push(sent)
  @rows[position] = row
  row.summary()
}

// A grant that's cut leaves a piece for each direction in which it reaches past the release.
fn pieces_left(block: Block, released: Block) -> Int {
  if not block.rights().any(right => released.has(right)) { return 1 }
  [
    block.languages.bytes.any(cell => not released.languages.bytes.has(cell)),
    block.formats.bytes.any(cell => not released.formats.bytes.has(cell)),
    block.territories.bytes.any(cell => not released.territories.bytes.has(cell)),
    block.days.first_bytes(1) < released.days.first_bytes(1),
    block.days.last_bytes(1) > released.days.last_bytes(1),
  ].count(reaches_past => reaches_past)
}

fn Model.end(edit self, ref: Ref, ending: Ending, revision: Int) -> Text {
  edit row = @rows.first_where(each_row => each_row.ref == ref) else return "unknown_ref"
  if ending is :sign and row.status == "open" and revision != row.revision() {
    return "stale_revision"
  }

  (from, to) = match ending {
    :sign => ("open", "signed")
    :withdraw => ("open", "withdrawn")
    :void => ("signed", "voided")
  }

  if row.status == from { row.status = to }
  if row.status == to { row.reply() } else { "wrong_status" }
}

// ## Comparing

// The model, and what has been said that a later step can send again.
type Run {
  model: Model = Model {},
  said: Map<Ref, List<Text>> = Map(),
  first_said: Map<Ref, List<Text>> = Map(),
  free: List<Text> = [],
  amendments: List<Amendment> = [],
}

fn Run.take_step(edit self, id: Int, step: Step) {
  match step {
    :deal(kind, ref, title, scopes) => {
      new = Row(kind, ref, title, scopes.map(scope => scope.block()))
      @add(id, kind, new, scopes.map(scope => scope.text()))
    }
    :again(kind, ref) => if @model.row(ref) is some(known) {
      grants = @said.get(ref) else panic("it was accepted")
      @add(id, kind, Row(kind, ref, known.title, known.blocks), grants.reversed())
    }
    :as_at_first(kind, ref) => if @model.row(ref) is some(known) {
      grants = @first_said.get(ref) else panic("it was accepted")
      @add(id, kind, Row(kind, ref, known.title, known.first_blocks), grants)
    }
    :free_piece(kind, ref, position) => if not @free.is_empty() {
      terms = copy @free[position % @free.size]
      @add(id, kind, Row(kind, ref, :dune, [world.read(terms)]), [terms])
    }
    :end(ref, ending) => {
      revision = @model.row(ref)?.revision() else 1
      request = if ending is :sign {
        sign(id, ref.name, revision)
      } else {
        by_ref(id, ending.name, ref.name)
      }

      expect brief(reply_to(id, request)) == "{id} {@model.end(ref, ending, revision)}"
    }
    :sign_first_revision(ref) => {
      expect brief(reply_to(id, by_ref(id, "sign", ref.name))) == "{id} {@model.end(ref, :sign, 1)}"
    }
    :amend(ref, asked, is_stale) => {
      current = @model.row(ref)?.revision() else 1
      sent = Amendment { ref, revision: if is_stale { current - 1 } else { current }, asked }
      @amendments.insert(0, sent)
      @amend(id, sent)
    }
    :amend_again(position) => if not @amendments.is_empty() {
      @amend(id, @amendments[position % @amendments.size])
    }
    :an_hour_passes => {
      for edit row in @model.rows {
        if row.status == "open" and row.is_brief { row.status = "expired" }
      }

      move_clock(1h)
    }
    :power_fails => restart_after_power_loss()
  }
}

fn reply_to(id: Int, request: Text) -> Text {
  // The other lines are for earlier offers' calls.
  lines = send("ann", [request]).filter(line => json.parse(line).at("id").int() == id)
  expect lines.size == 1
  lines[0]
}

fn Run.add(edit self, id: Int, kind: Kind, new: Row, grants: [Text]) {
  var rng = random.new(id)
  title = retyped(new.title.name, edit rng)
  hold = if kind is :brief_offer { 1h } else { 1000h }
  line = reply_to(id, match (kind, grants.map(grant => retyped(grant, edit rng))) {
    (:contract, [terms]) => add_contract(id, new.ref.name, terms, title)
    (:contract, typed) => contract_for(id, new.ref.name, typed, title)
    (_, [terms]) => offer(id, new.ref.name, terms, title, hold)
    (_, typed) => offer_for(id, new.ref.name, typed, title, hold)
  })

  reply = json.parse(line)
  expect brief(line) == "{id} {@model.add(new, reply)}"
  @compare_grants(new.ref, reply)
}

fn Run.amend(edit self, id: Int, sent: Amendment) {
  var request = amendment(id, sent.ref.name, sent.revision)
  match sent.asked {
    :replace(scopes, _) => request = request.put("grants", scopes.map(scope => scope.text()))
    :release(scope, _) => request = request.put("release", scope.text())
    :hold(_) => {}
  }

  if sent.asked.new_hold() is some(hold) {
    request = request.put("hold_seconds", if hold is :short { 3600 } else { 3_600_000 })
  }

  line = reply_to(id, request.finish())
  reply = json.parse(line)
  expect brief(line) == "{id} {@model.amend(sent, reply)}"
  @compare_grants(sent.ref, reply)
}

fn Run.compare_grants(edit self, ref: Ref, reply: json.Doc) {
  if reply.at("type").text() != "deal" { return }
  grants = grants_in(reply)
  expect grants.map(grant => world.read(grant)) == @model.row(ref)?.blocks
  @said[ref] = grants
  if not @first_said.has(ref) { @first_said[ref] = grants }
}

fn grants_in(reply: json.Doc) -> List<Text> {
  if reply.at("terms").opt_text() is some(terms) { return [terms] }
  reply.at("grants").items().map(grant => Text(grant.text()))
}

fn holder_of(piece: json.Node) -> Text {
  "{piece.at("held_by").at("kind").text()} {piece.at("held_by").at("ref").text()}"
}

// Lists the single rights in a piece of what was wanted.
fn rights_in(terms: json.Node, wanted: Block) -> List<Right> {
  piece = world.read(terms.text())
  expect piece.is_exclusive == wanted.is_exclusive
  piece.rights()
}

fn Run.compare_answers(edit self, question: Scope) {
  lines = send("bo", [search(1, question.text())])
  expect lines.size == 3
  for title in Title.all {
    @model.compare_answer(title, question.block(), lines[Int(title)])
  }

  @free = json.parse(lines[0]).at("free").items().map(piece => Text(piece.text()))
}

fn Model.compare_answer(self, title: Title, question: Block, line: Str) {
  answer = json.parse(line)
  expect answer.at("title").text().lower_ascii() == title.name
  held = @rows.flat_map(row => row.against(title, question))
  sold = @rows.filter(row => row.status == "signed").flat_map(row => row.against(title, question))
  var covered = List<Right>()
  for piece in answer.at("free").items() {
    for right in rights_in(piece, question) {
      expect not held.any(block => block.has(right))
      covered.push(right)
    }
  }

  for piece in answer.at("taken").items() {
    name = holder_of(piece)
    holder = @rows.first_where(row => row.name() == name) else panic("there's no {name}")
    its_grants = holder.against(title, question)
    for right in rights_in(piece.at("terms"), question) {
      expect its_grants.any(block => block.has(right))

      // An offer is only named for a right that no contract holds.
      expect holder.status == "signed" or not sold.any(block => block.has(right))
      covered.push(right)
    }
  }

  expect covered.sorted() == question.rights()
}

// Takes each step, and then asks its question.
fn compare(steps: [(Step, Scope)]) {
  with_titles(() => {
    var run = Run {}
    for id, (step, question) in steps {
      {
        run.take_step(id, step)
        run.compare_answers(question)
      } catch e {
        panic("a bad reply: {e}")
      }
    }
  })
}

test "the server agrees with a plain model" (steps: Steps, question: Scope) with scenarios {
  set_time_limit(120s)
  compare(steps.map(step => (step, question)))
}

// Generated steps are few and alike, so they seldom pile up deals that cut across each other.
test "the server agrees with a plain model over longer runs" with scenarios {
  set_time_limit(120s)
  var rng = random.new(each(0..24))
  compare(List.filled_by(40, _ => (draw_step(edit rng), draw_scope(edit rng))))
}

test "the server agrees with a plain model when a few deals are amended again and again"
    with scenarios {
  set_time_limit(120s)
  var rng = random.new(each(0..24))
  compare(List.filled_by(40, i => (draw_amending_step(i, edit rng), draw_scope(edit rng))))
}

test "the server agrees with a plain model when one contract is cut into many grants"
    with scenarios {
  set_time_limit(120s)
  var rng = random.new(each(0..4))
  everything = Scope { is_exclusive: true, language: 0, format: 0, territory: 0, period: 0 }
  var steps: List<Step> = [:deal(:contract, :a, :dune, [everything])]
  while steps.size < 40 {
    released = draw_release(edit rng)
    if released.block().rights().size <= 8 {
      steps.push(:amend(:a, :release(released, none), false))
    }
  }

  compare(steps.map(step => (step, draw_scope(edit rng))))
}

fn draw_scope(edit rng: random.Rng) -> Scope {
  Scope {
    is_exclusive: rng.chance(0.6),
    language: rng.below(8),
    format: rng.below(8),
    territory: rng.below(12),
    period: rng.below(8),
  }
}

// It's seldom non-exclusive, since that's always refused.
fn draw_release(edit rng: random.Rng) -> Scope {
  scope = draw_scope(edit rng)
  Scope { ..scope, is_exclusive: rng.chance(0.9) }
}

fn draw_step(edit rng: random.Rng) -> Step {
  kind = draw(edit rng, Kind.all)
  ref = draw(edit rng, Ref.all)
  match rng.below(20) {
    0..=8 => :deal(kind, ref, :dune, [draw_scope(edit rng)])
    9 => :deal(kind, ref, :emma, [draw_scope(edit rng)])
    10..=11 => :again(kind, ref)
    12..=13 => :free_piece(kind, ref, u8(rng.below(256)))
    14..=17 => :end(ref, draw(edit rng, Ending.all))
    18 => :an_hour_passes
    else => :power_fails
  }
}

// Every fifth step is a new deal, and the others are about the deals so far.
fn draw_amending_step(position: Size, edit rng: random.Rng) -> Step {
  kind = draw(edit rng, Kind.all)
  newest = position / 5
  if position % 5 == 0 {
    return :deal(kind, Ref.all[newest], draw(edit rng, Title.all), draw_scopes(edit rng))
  }

  ref = draw(edit rng, Ref.all[..newest + 1])
  hold = if rng.chance(0.2) { some(draw(edit rng, Hold.all)) } else { none }
  is_stale = rng.chance(0.1)
  match rng.below(22) {
    0..=4 => :amend(ref, :replace(draw_scopes(edit rng), hold), is_stale)
    5..=11 => :amend(ref, :release(draw_release(edit rng), hold), is_stale)
    12 => :amend(ref, :hold(draw(edit rng, Hold.all)), is_stale)
    13..=15 => :amend_again(u8(rng.below(4)))
    16 => :again(kind, ref)
    17 => :as_at_first(kind, ref)
    18 => :end(ref, draw(edit rng, Ending.all))
    19 => :sign_first_revision(ref)
    20 => :an_hour_passes
    else => :power_fails
  }
}

// They seldom overlap.
fn draw_scopes(edit rng: random.Rng) -> Scopes {
  size = 1 + rng.below(3)
  loop {
    scopes = List.filled_by(size, _ => draw_scope(edit rng))
    if rng.chance(0.05) or not has_a_right_twice(scopes.map(scope => scope.block())) {
      return scopes
    }
  }
}
