// Compares the board with a slow, plain model that's written from the spec and shares no code with
// it. There are only a few names of each kind, so that random overlays often meet.
import random
import ./board { Board, Loaded }
import ./helpers { flat_dump }
import ./overlay
import ./tree { Tree }

type OverlayName = one | two | three | four | five
type NodeName = a | b | c
type LabelName = x | y | z
type PropertyName = p | q

type Start = root | label(LabelName) | top(NodeName) | second(NodeName, NodeName)
type Setting = number(PropertyName, u8) | reference(PropertyName, LabelName)

// One fragment. The label and the setting go on the child if there is one, or else on the start.
data Edit { start: Start, child: NodeName?, label: LabelName?, setting: Setting? }

type Step = load(OverlayName, List<Edit>) | unload(OverlayName)

fn Edit.source(self) -> Text {
  target = match @start {
    :root => "/"
    :label(label) => "&{label}"
    :top(name) => "&\{/{name}}"
    :second(upper, lower) => "&\{/{upper}/{lower}}"
  }

  prefix = if @label is some(label) { "{label}: " } else { "" }
  body = match @setting {
    some(:number(name, number)) => "{name} = <{number}>;"
    some(:reference(name, label)) => "{name} = <&{label}>;"
    none => ""
  }

  child = @child else return "{prefix}{target} \{ {body} };"
  "{target} \{ {prefix}{child} \{ {body} }; };"
}

// Nodes are known by their paths, and the root's is empty.
data ModelTree {
  node_makers: Map<Text, OverlayName> = Map(),
  labels: Map<LabelName, (Text, OverlayName)> = Map(),
  properties: Map<(Text, PropertyName), Text> = Map(),
  references: Set<(OverlayName, OverlayName)> = Set(),  // from the first to the second
}

fn ModelTree.visit(edit self, user: OverlayName, path: Str) -> Text? {
  if path != "" { @references.add((user, try @node_makers.get(path))) }
  path
}

fn ModelTree.visit_label(edit self, user: OverlayName, label: LabelName) -> Text? {
  (path, maker) = copy (try @labels.get(label))
  @references.add((user, maker))
  @visit(user, path)
}

// Returns none if any of the overlays would be refused.
fn model_tree(overlays: [(OverlayName, List<Edit>)]) -> ModelTree? {
  var model = ModelTree {}
  for (name, edits) in overlays {
    var settings = List<(Text, Setting)>()
    for each in edits {
      var path: Text = try match each.start {
        :root => model.visit(name, "")
        :label(label) => model.visit_label(name, label)
        :top(top) => model.visit(name, "/{top}")
        :second(upper, lower) => model.visit(name, "{try model.visit(name, "/{upper}")}/{lower}")
      }

      if each.child is some(child) {
        path.add("/{child}")
        if model.visit(name, path) is none { model.node_makers[path] = name }
      }

      if each.label is some(label) {
        if not model.labels.has(label) { model.labels[label] = (path, name) }
        if model.visit_label(name, label) != path { return none }
      }

      if each.setting is some(setting) { settings.push((path, setting)) }
    }

    for (path, setting) in settings {
      match setting {
        :number(key, number) => model.properties[(path, key)] = "<0x{Int(number).to_radix(16, 1)}>"
        :reference(key, label) => {
          _ = try model.visit_label(name, label)
          model.properties[(path, key)] = "<&{label}>"
        }
      }
    }
  }

  model
}

fn ModelTree.text(self, path: Str) -> Text {
  var out = ""
  for label, (holder, _) in @labels {
    if holder == path { out.add("{label}: ") }
  }

  out.add("{path.cut_last('/').1 else "/"} \{ ")
  for (holder, key), assigned in @properties {
    if holder == path { out.add("{key} = {assigned}; ") }
  }

  for other, _ in @node_makers {
    if other.cut_last('/').0 == path { out.add("{@text(other)} ") }
  }

  out + "};"
}

// Takes the steps in both the board and the model, and returns how often each outcome came up.
fn compare(steps: [Step]) -> Map<Text, Int> {
  var actual = Board.new(Tree.new()), loaded = List<(OverlayName, List<Edit>)>()
  var outcomes = Map<Text, Int>()
  for step in steps {
    match step {
      :load(name, edits) => {
        source = edits.map(each => each.source()).join("\n")
        added = Loaded {
          name: name.name,
          source_size: source.size,
          contents: Frozen.of(overlay.parse(source)),
        }

        longer = loaded + [(name, edits)]
        if loaded.all(each => each.0 != name) and model_tree(longer) is not none {
          actual.load(added)
          loaded = longer
          outcomes.increment("loaded")
        } else {
          expect actual.load(added) fails _
          outcomes.increment("load refused")
        }
      }
      :unload(name) => {
        model = model_tree(loaded) else panic("the loaded overlays load")
        blockers: List<Text> = loaded
          .filter(each => each.0 != name and model.references.has((each.0, name)))
          .map(each => "{each.0}")
        if loaded.all(each => each.0 != name) {
          expect actual.unload(name.name) fails :not_loaded
        } else if blockers.is_empty() {
          actual.unload(name.name)
          loaded.retain(each => each.0 != name)
          outcomes.increment("unloaded")
        } else {
          expect actual.unload(name.name) fails :referenced(_)
          actual.unload(name.name) catch refusal { expect refusal == :referenced(blockers) }
          outcomes.increment("blocked by {min(blockers.size, 2)}")
        }
      }
    }

    expect actual.overlays.map(each => copy each.name) == loaded.map(each => "{each.0}")
    expect flat_dump(actual.live.value) == model_tree(loaded)?.text("")
  }

  outcomes
}

test "the board agrees with the model on generated steps" (steps: List<Step>) { _ = compare(steps) }

fn pick<T: Copy + Owned>(edit rng: random.Rng, choices: [T]) -> T {
  copy choices[rng.below(choices.size)]
}

fn random_edit(edit rng: random.Rng) -> Edit {
  label = pick(edit rng, LabelName.all)
  key = pick(edit rng, PropertyName.all)
  upper = pick(edit rng, NodeName.all)
  lower = pick(edit rng, NodeName.all)
  start = pick<Start>(edit rng, [:root, :root, :label(label), :top(upper), :second(upper, lower)])
  setting = match rng.below(3) {
    0 => Setting.reference(key, pick(edit rng, LabelName.all))
    else => Setting.number(key, u8(rng.below(256)))
  }

  Edit {
    start,
    child: if rng.below(3) > 0 { pick(edit rng, NodeName.all) } else { none },
    label: if rng.below(3) == 0 { pick(edit rng, LabelName.all) } else { none },
    setting: if rng.below(4) > 0 { setting } else { none },
  }
}

// Most generated overlays are refused, so this long run makes sure of the other outcomes.
test "the board agrees with the model over a long session" {
  var rng = random.new(1), steps = List<Step>()
  for _ in 0..10_000 {
    name = pick(edit rng, OverlayName.all)
    edits = List.filled_by(1 + rng.below(3), _ => random_edit(edit rng))
    steps.push(if rng.below(4) == 0 { :unload(name) } else { :load(name, edits) })
  }

  outcomes = compare(steps)
  for outcome in ["loaded", "load refused", "unloaded", "blocked by 1", "blocked by 2"] {
    expect (outcomes.get(outcome) else 0) >= 50
  }
}
