// Compares the server's replies with those of a slow, plain model that's written from the spec and
// shares no code with it. There are only a few names of each kind, so that random overlays often
// meet.
import random
import ./board { Board, Loaded }
import ./overlay
import ./owner
import ./protocol { Request }
import ./tree { Tree }

pub type OverlayName = one | two | three | four | five
pub type NodeName = a | b | c
pub type LabelName = w | x | y | z
pub type PropertyName = p | q

// The parser refuses a longer path, as overlay.tests shows.
pub type NodeNames = List<NodeName> where it.size <= 32
pub type Start = label(LabelName) | path(NodeNames)

// A `quoted` label or path is only a string, and refers to nothing.
pub type Piece = number(u8) | cells(List<Start>) | bare(Start) | quoted(Start)

pub data Setting { key: PropertyName, pieces: List<Piece> }
pub data Body { labels: List<LabelName>, settings: List<Setting>, children: List<(NodeName, Body)> }
pub data Edit { start: Start, body: Body }

pub type Step =
  | load(OverlayName, List<Edit>)
  | replace(OverlayName, List<Edit>)
  | unload(OverlayName)
  | why(OverlayName)
  | show(OverlayName)
  | list
  | dump(Start)

fn Start.text(self) -> Text {
  match self {
    :label(label) => "&{label}"
    :path(steps) => "/" + steps.map(step => "{step}").join("/")
  }
}

fn Start.in_value(self) -> Text {
  if self is :label(_) { @text() } else { "&\{" + @text() + "}" }
}

fn Piece.text(self) -> Text {
  match self {
    :number(number) => "<0x{Int(number).to_radix(16, 1)}>"
    :cells(starts) => "<0x7{starts.map(start => " {start.in_value()}").join("")}>"
    :bare(start) => start.in_value()
    :quoted(start) => "\"{start.in_value()}\""
  }
}

fn Setting.text(self) -> Text {
  if @pieces.is_empty() { return "{@key};" }
  "{@key} = {@pieces.map(piece => piece.text()).join(", ")};"
}

fn Body.text(self, name: Str) -> Text {
  var out = @labels.map(label => "{label}: ").join("") + "{name} \{ "
  for setting in @settings { out.add("{setting.text()} ") }
  for (child, body) in @children { out.add("{body.text(child.name)} ") }
  out + "};"
}

pub fn source_of(edits: [Edit]) -> Text {
  edits
    .map(each => {
      target = each.start.text()
      each.body.text(if target.size > 1 and target[0] == '/' { "&\{{target}}" } else { target })
    })
    .join("\n")
}

pub type Refusal { reason: Text }

// One `name { };` or `label:` in an overlay's text.
data Mention { user: Text, what: Text, found_anothers: Bool }

// Nodes are known by their paths, and the root's is empty.
data ModelTree {
  node_makers: Map<Text, Text> = Map(),
  labels: Map<LabelName, (Text, Text)> = Map(),  // each one's path and maker
  properties: Map<(Text, PropertyName), Text> = Map(),
  references: Set<(Text, Text, Text)> = Set(),  // the user, the maker and what's referenced
  mentions: List<Mention> = [],
}

fn ModelTree.note_labels(edit self, user: Str, body: Body) {
  for label in body.labels {
    found_anothers = @labels.get(label) is some((_, maker)) and maker != user
    @mentions.push(Mention { user, what: "label {label}", found_anothers })
  }
}

fn ModelTree.visit(edit self, user: Str, path: Str) -> Text? {
  if path != "" {
    @references.add((user, try @node_makers.get(path), "node {path}"))
  }

  path
}

fn ModelTree.visit_label(edit self, user: Str, label: LabelName) -> Text? {
  (path, maker) = copy (try @labels.get(label))
  @references.add((user, maker, "label {label}"))
  @visit(user, path)
}

fn ModelTree.visit_start(edit self, user: Str, start: Start) -> Text? {
  match start {
    :label(label) => @visit_label(user, label)
    :path(steps) => {
      var path = ""
      for step in steps { path = try @visit(user, "{path}/{step}") }
      path
    }
  }
}

// Adds the nodes and labels, and returns the settings, each with its node's path.
fn ModelTree.open(edit self, user: Str, path: Str, body: Body) -> List<(Text, Setting)> {
  for label in body.labels {
    if not @labels.has(label) { @labels[label] = (path, user) }
    if @visit_label(user, label) is some(holder) and holder != path {
      fail Refusal {
        reason: "the label {label} is already on {if holder == "" { "/" } else { holder }}",
      }
    }
  }

  var settings: List<(Text, Setting)> = body.settings.map(setting => (copy path, copy setting))
  for (name, inner) in body.children {
    child = "{path}/{name}"
    if child.count("/") > 32 { fail Refusal { reason: "nodes may be at most 32 deep" } }
    @note_labels(user, inner)  // They're written before the name.
    found_anothers = @node_makers.get(child) is some(maker) and maker != user
    @mentions.push(Mention { user, what: "node {child}", found_anothers })
    if @visit(user, child) is none { @node_makers[child] = user }
    settings.append(@open(user, child, inner))
  }

  settings
}

fn ModelTree.apply(edit self, user: Str, edits: [Edit]) {
  var settings = List<(Text, Setting)>()
  for each in edits {
    path = @visit_start(user, each.start)
      else fail Refusal { reason: "there is no node {each.start.text()}" }
    @note_labels(user, each.body)
    settings.append(@open(user, path, each.body))
  }

  for (path, setting) in settings {
    for piece in setting.pieces {
      starts: List<Start> = match piece {
        :cells(starts) => starts
        :bare(start) => [start]
        :number(_) | :quoted(_) => []
      }

      for start in starts {
        if @visit_start(user, start) is none {
          what = if start is :label(label) { "label {label}" } else { "node {start.text()}" }
          fail Refusal { reason: "there is no {what}" }
        }
      }
    }

    @properties[(path, setting.key)] = setting.text()
  }
}

fn ModelTree.text(self, path: Str, indent: Str) -> Text {
  var out: Text = indent
  for label, (holder, _) in @labels {
    if holder == path { out.add("{label}: ") }
  }

  out.add("{path.cut_last('/').1 else "/"} \{\n")
  for (holder, _), setting in @properties {
    if holder == path { out.add("{indent}\t{setting}\n") }
  }

  for other, _ in @node_makers {
    if other.cut_last('/').0 == path { out.add(@text(other, "{indent}\t")) }
  }

  out + "{indent}};\n"
}

// The labels and then the nodes of the maker's that the user references.
fn ModelTree.referenced(self, user: Str, maker: Str) -> List<Text> {
  @references.keys()
    .filter(each => each.0 == user and each.1 == maker and user != maker)
    .map(each => copy each.2)
    .sorted_by(what => what.starts_with("node"))
}

pub data Model { base: List<Edit>, loaded: List<(OverlayName, List<Edit>)> = [] }

// This starts from the base each time, so it fails if an unload has left overlays that don't load.
fn Model.tree(self) -> ModelTree {
  var built = ModelTree {}
  built.apply("base", @base)
  for (name, edits) in @loaded { built.apply(name.name, edits) }
  built
}

// Loads a later overlay onto a copy of the tree, and fails if it's broken.
fn ModelTree.with_unbroken(self, user: Str, edits: [Edit], live: ModelTree) -> ModelTree {
  var tried = copy self
  tried.apply(user, edits)
  before = live.mentions.filter(each => each.user == user)
  for at, now in tried.mentions.filter(each => each.user == user) {
    if before[at].found_anothers and not now.found_anothers {
      fail Refusal { reason: "there is no {now.what}" }
    }
  }

  tried
}

fn Model.replace(edit self, name: OverlayName, edits: [Edit]) -> Text {
  at = @loaded.find_where(each => each.0 == name)
    else return "refused: no overlay of that name is loaded\n.\n"
  live = @tree()
  var built = Model { base: @base, loaded: copy @loaded[..at] }.tree()
  built.apply(name.name, edits) catch refusal { return "refused: {refusal.reason}\n.\n" }

  var broken = List<Text>(), reasons = ""
  for (later, text) in @loaded[at + 1..] {
    built = built.with_unbroken(later.name, text, live) catch refusal {
      broken.push(later.name)
      reasons.add("{later}: {refusal.reason}\n")
      continue
    }
  }

  if not broken.is_empty() {
    return "refused: it would break {broken.join(", ")}\n{reasons}.\n"
  }

  @loaded[at] = (name, edits)
  "ok\n.\n"
}

pub fn Model.reply(edit self, step: Step) -> Text {
  var live = @tree()
  names: List<Text> = @loaded.map(each => "{each.0}")
  match step {
    :load(_, []) | :replace(_, []) => "refused: the overlay has no text\n.\n"
    :load(name, edits) => {
      if names.has(name.name) {
        return "refused: an overlay of that name is already loaded\n.\n"
      }

      live.apply(name.name, edits) catch refusal { return "refused: {refusal.reason}\n.\n" }
      @loaded.push((name, edits))
      "ok\n.\n"
    }
    :replace(name, edits) => @replace(name, edits)
    :unload(name) => {
      if not names.has(name.name) { return "refused: no overlay of that name is loaded\n.\n" }
      blockers = names.filter(user => not live.referenced(user, name.name).is_empty())
      if not blockers.is_empty() {
        return "refused: it's referenced by {blockers.join(", ")}\n.\n"
      }

      @loaded.retain(each => each.0 != name)
      "ok\n.\n"
    }
    :why(name) => {
      if not names.has(name.name) { return "error: no overlay of that name is loaded\n.\n" }
      var lines = ""
      for user in names {
        all = live.referenced(user, name.name)
        for what in all.first_items(5) { lines.add("{user} references {what}\n") }
        if all.size > 5 { lines.add("{user} references {all.size - 5} more\n") }
      }

      "ok\n{lines}.\n"
    }
    :show(name) => match @loaded.first_where(each => each.0 == name) {
      some((_, edits)) => "ok\n{source_of(edits)}\n.\n"
      none => "error: no overlay of that name is loaded\n.\n"
    }
    :list => "ok\n{names.map(name => "{name}\n").join("")}.\n"
    :dump(start) => match live.visit_start("dump", start) {
      some(path) => "ok\n{live.text(path, "")}.\n"
      none => "error: there is no node {start.text()}\n.\n"
    }
  }
}

// What a shell sends for this step.
pub fn Step.command(self) -> Text {
  match self {
    :load(name, edits) => "load {name}\n{source_of(edits)}\n.\n"
    :replace(name, edits) => "replace {name}\n{source_of(edits)}\n.\n"
    :unload(name) => "unload {name}\n"
    :why(name) => "why {name}\n"
    :show(name) => "show {name}\n"
    :list => "list\n"
    :dump(start) => "dump {start.text()}\n"
  }
}

fn parsed(name: OverlayName, edits: [Edit]) -> Loaded {
  source = source_of(edits) + "\n"
  contents = Frozen.of(overlay.parse(source))
  Loaded { name: name.name, contents }
}

fn Step.request(self) -> Request {
  match self {
    :load(name, edits) => :load(parsed(name, edits))
    :replace(name, edits) => :replace(parsed(name, edits))
    :unload(name) => :unload(name.name)
    :why(name) => :why(name.name)
    :show(name) => :show(name.name)
    :list => :list
    :dump(:label(label)) => :dump(:label(label.name))
    :dump(:path(steps)) => :dump(:path(steps.map(step => "{step}")))
  }
}

// Takes the steps on both sides, and returns their replies, or none if both refuse the base.
fn compare(base: [Edit], steps: [Step]) -> List<Text> {
  var model = Model { base }
  base_overlay = overlay.parse(source_of(base))
  _ = model.tree() catch _ {
    expect Tree.new().with_overlay("(base)", base_overlay) fails _
    return []
  }

  var actual = Board.new(Tree.new().with_overlay("(base)", base_overlay)), replies = List<Text>()
  for step in steps {
    reply = owner.handle(edit actual, step.request())
    expect reply == model.reply(step)
    replies.push(reply)
    for look in [Step.list, :dump(:path([]))] {
      expect owner.handle(edit actual, look.request()) == model.reply(look)
    }
  }

  replies
}

test "the server agrees with the model on generated steps" (base: List<Edit>, steps: List<Step>) {
  _ = compare(base, steps)
  _ = compare([], steps)
}

fn pick<T: Copy + Owned>(edit rng: random.Rng, choices: [T]) -> T {
  copy choices[rng.below(choices.size)]
}

fn random_labels(edit rng: random.Rng, count: Int) -> List<LabelName> {
  List.filled_by(count, _ => pick(edit rng, LabelName.all))
}

fn random_start(edit rng: random.Rng) -> Start {
  if rng.below(5) == 0 { return :label(pick(edit rng, LabelName.all)) }
  depth = pick(edit rng, [0, 0, 0, 0, 1, 1, 2, 3])
  :path(List.filled_by(depth, _ => pick(edit rng, NodeName.all)))
}

fn random_reference(edit rng: random.Rng) -> Start {
  if rng.below(2) == 0 { return :label(pick(edit rng, LabelName.all)) }
  depth = pick(edit rng, [0, 1, 1, 2, 3])
  :path(List.filled_by(depth, _ => pick(edit rng, NodeName.all)))
}

fn random_piece(edit rng: random.Rng) -> Piece {
  reference = random_reference(edit rng)
  count = rng.below(3)
  match rng.below(8) {
    0 => :cells(List.filled_by(count, _ => random_reference(edit rng)))
    1 | 2 => :bare(reference)
    3 => :quoted(reference)
    else => :number(u8(rng.below(256)))
  }
}

fn random_body(edit rng: random.Rng, levels: Int) -> Body {
  label_count = pick(edit rng, [0, 0, 0, 0, 0, 0, 0, 0, 0, 1, 1, 2])
  var body = Body { labels: random_labels(edit rng, label_count), settings: [], children: [] }
  for _ in 0..pick(edit rng, [0, 0, 1, 1, 2]) {
    pieces = List.filled_by(rng.below(3), _ => random_piece(edit rng))
    body.settings.push(Setting { key: pick(edit rng, PropertyName.all), pieces })
  }

  if levels <= 0 { return body }
  for _ in 0..rng.below(3) {
    name = pick(edit rng, NodeName.all)
    body.children.push((name, random_body(edit rng, levels - 1)))
  }

  body
}

fn random_edits(edit rng: random.Rng) -> List<Edit> {
  List.filled_by(1 + rng.below(3), _ => {
    levels = rng.below(4)
    Edit { start: random_start(edit rng), body: random_body(edit rng, levels) }
  })
}

pub fn random_step(edit rng: random.Rng) -> Step {
  name = pick(edit rng, OverlayName.all)
  match rng.below(14) {
    0 | 1 => :unload(name)
    2 => :why(name)
    3 => :dump(random_start(edit rng))
    4 => :show(name)
    5..=7 => :replace(name, random_edits(edit rng))
    else => :load(name, random_edits(edit rng))
  }
}

// Returns a base that the model accepts.
pub fn random_base(edit rng: random.Rng) -> List<Edit> {
  loop {
    base = random_edits(edit rng)
    _ = Model { base }.tree() catch _ { continue }
    return base
  }
}

// Most generated overlays are refused, so these long runs make sure of the other outcomes.
test "the server agrees with the model over long sessions" {
  set_time_limit(120s)
  var rng = random.new(1), outcomes = List<Text>()
  for session in 0..30 {
    base: List<Edit> = if session % 4 == 0 { [] } else { random_base(edit rng) }
    steps = List.filled_by(700, _ => random_step(edit rng))
    for at, reply in compare(base, steps) {
      outcomes.push("{steps[at].request().summary().cut(' ').0} {reply}")
    }
  }

  for outcome in [
    "load ok",
    "load refused: an overlay of that name",
    "load refused: there is no node &",
    "load refused: there is no node /",
    "load refused: there is no label",
    "load refused: the label",
    "replace ok",
    "replace refused: no overlay",
    "replace refused: there is no",
    "replace refused: it would break",
    "unload ok",
    "unload refused: it's referenced",
    "references label",
    "references node",
    "show ok",
    "show error",
    "dump ok",
    "dump error",
  ] {
    expect outcomes.count(each => each.contains(outcome)) >= 50
  }

  expect outcomes.count(each => each.starts_with("dump") and each.contains("&\{/a")) >= 50
  expect outcomes.count(each => each.starts_with("unload") and each.contains(",")) >= 50
}

// Gives the nodes other names, so that labels move and paths go missing.
fn Body.renamed(self, from: NodeName, to: NodeName) -> Body {
  Body {
    labels: @labels,
    settings: @settings,
    children: @children.map(((name, inner)) => {
      (if name == from { to } else { name }, inner.renamed(from, to))
    }),
  }
}

// Text that's new throughout seldom keeps a label, so these replaces make small changes instead.
test "the server agrees with the model when loaded overlays are edited" {
  set_time_limit(120s)
  var rng = random.new(2), replies = List<Text>()
  for _ in 0..600 {
    var model = Model { base: [] }, steps = List<Step>()
    for name in OverlayName.all {
      while model.reply(:load(name, random_edits(edit rng))) != "ok\n.\n" {}
    }

    for (name, edits) in model.loaded { steps.push(:load(name, edits)) }
    for (name, edits) in model.loaded {
      from = pick(edit rng, NodeName.all)
      to = pick(edit rng, NodeName.all)
      (_, others) = pick(edit rng, model.loaded)
      for text in [edits, edits[1..], edits + others] {
        moved = text.map(each => Edit { start: each.start, body: each.body.renamed(from, to) })
        steps.append([:replace(name, moved), :why(name), :show(name)])
      }
    }

    replies.append(compare([], steps))
  }

  // The lines that follow the first, in a refusal over later overlays.
  reasons = replies
    .filter(reply => reply.starts_with("refused: it would break"))
    .map(reply => reply.cut('\n').1 else "")
  for reason in ["no node &", "no node /", "no label", "is already on"] {
    expect reasons.count(lines => lines.contains(reason)) >= 20
  }

  expect reasons.count(lines => lines.lines().size > 2) >= 50
}

// A line of nodes, with the label x on the deepest.
fn chain(depth: Int) -> Body {
  if depth <= 0 { return Body { labels: [:x], settings: [], children: [] } }
  Body { labels: [], settings: [], children: [(:a, chain(depth - 1))] }
}

test "the server agrees with the model on the deepest tree" {
  deepest = Edit { start: :path([]), body: chain(32) }
  replies = compare(
    [],
    [
      :load(:one, [deepest]),
      :load(:two, [Edit { start: :label(:x), body: chain(1) }]),
      :load(:three, [Edit { start: :path(List.filled(32, NodeName.a)), body: chain(0) }]),
      :why(:one),
    ],
  )
  expect replies[1] == "refused: nodes may be at most 32 deep\n.\n"
  expect replies[3].ends_with("three references 28 more\n.\n")
}
