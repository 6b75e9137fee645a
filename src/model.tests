// Files random surveys, and compares every reply with a slow, plain model.
import random
import ./drafts { districts, Draft, times_covered }
import ./grid { Cell }
import ./surveys { Name, Patch }

// The model has each district's latest survey, and the identity that FIND gave each patch.
data Model { surveys: Map<Name, Draft> = Map(), found: List<Found> = [] }
data Found { patch: Patch, id: Int }

// Checks the reply to a survey, takes the survey if it's accepted, and returns the kind of reply.
fn Model.judge(edit self, draft: Draft, reply: Str) -> Text {
  refusals = draft.refusals(@surveys)
  if refusals != [] {
    expect refusals.has(reply)
    return reply.words().list()[1]
  }

  expect reply == "OK {draft.revision}"
  if @surveys.get(draft.district)?.revision == draft.revision { return "repeated" }
  @surveys[draft.district] = draft
  "accepted"
}

fn patches_touch(a: Patch, b: Patch) -> Bool {
  a.cells.any(p => b.cells.any(q => (p.x - q.x).abs() < 2 and (p.y - q.y).abs() < 2))
}

fn Model.reached_from(self, start: Patch) -> List<Patch> {
  var reached: List<Patch> = [start]
  loop {
    next = @found.first_where(it => {
      not reached.has(it.patch) and reached.any(patch => patches_touch(patch, it.patch))
    }) else return reached

    reached.push(next.patch)
  }
}

fn Model.is_surveyed(self, x: Int, y: Int) -> Bool {
  @surveys.any((_, survey) => {
    survey.ground.any(plot => plot.low.x <= x <= plot.high.x and plot.low.y <= y <= plot.high.y)
  })
}

fn Model.summary(self, parts: [Patch]) -> Text {
  is_contained = parts.flat_map(part => part.cells).all(cell => {
    [-1, 0, 1].all(dx => [-1, 0, 1].all(dy => @is_surveyed(cell.x + dx, cell.y + dy)))
  })

  var lead = "", most = 0, area = 0
  for district in districts.sorted() {
    share = parts.filter(part => part.district == district).sum(part => Int(part.area))
    area += share
    if share > most { (lead, most) = (district, share) }
  }

  "{if is_contained { "contained" } else { "open" }} area={area} lead={lead}"
}

// Looks at every cell that a random patch could touch, row by row.
fn Model.gaps(self, id: Int) -> List<Cell> {
  cells = @found.filter(it => it.id == id).flat_map(it => it.patch.cells)
  List.filled_by(9 * 6, spot => Cell { x: spot % 9 - 1, y: spot / 9 - 1 }).filter(gap => {
    cells.any(cell => (cell.x - gap.x).abs() < 2 and (cell.y - gap.y).abs() < 2)
      and not @is_surveyed(gap.x, gap.y)
  })
}

fn Model.owner(self, cell: Cell) -> Text {
  for district, survey in @surveys {
    if times_covered(survey.territory, cell) > 0 { return district }
  }

  "?"
}

fn continues(later: Patch, earlier: Patch) -> Bool {
  later.district == earlier.district
    and (later.name == earlier.name or later.cells.any(cell => earlier.cells.has(cell)))
}

// The identities in `to` that share a patch with `id` in `from`.
fn relatives(id: Int, from: [Found], to: [Found]) -> List<Int> {
  related = to.filter(other => from.any(own => own.id == id and continues(own.patch, other.patch)))
  Set.of(related.map(it => it.id)).keys().sorted()
}

fn listed(ids: [Int]) -> Text {
  if ids == [] { "-" } else { ids.map(id => "{id}").join(",") }
}

// What each identity should be described as, and its parents.
data History { descriptions: Map<Int, Text> = Map(), parents: Map<Int, List<Int>> = Map() }

fn History.follow(edit self, before: [Found], model: Model) {
  for id in Set.of(model.found.map(it => it.id)) {
    parts = model.found.filter(it => it.id == id).map(it => copy it.patch)
    reached = model.reached_from(parts[0])
    expect reached.size == parts.size and parts.all(part => reached.has(part))

    sources = relatives(id, model.found, before)
    if sources is [source] and relatives(source, before, model.found).size == 1 {
      expect id == source
    } else {
      expect not @parents.has(id)
      @parents[id] = sources
    }

    @descriptions[id] = "{id} {model.summary(parts)} parents={listed(@parents[id])}"
  }

  for id in before.map(it => it.id) {
    if model.found.any(it => it.id == id) { continue }
    children = relatives(id, before, model.found)
    @descriptions[id] = "{id} ended parents={listed(@parents[id])} children={listed(children)}"
  }
}

fn History.ancestry(self, id: Int) -> List<Text> {
  var ids: List<Int> = [id], done = 0
  while done < ids.size {
    for parent in copy @parents[ids[done]] { ids.push_unique(parent) }
    done += 1
  }

  ids.sorted().reversed().map(it => "INFESTATION {@descriptions[it]}")
}

fn History.duties(self, district: Name, model: Model) -> List<Text> {
  var duties = List<(Int, Int, Text)>()
  for id, description in @descriptions {
    area = model.found.filter(it => it.id == id).sum(it => Int(it.patch.area))
    gaps = model.gaps(id)
    yours = gaps.count(gap => model.owner(gap) == district)
    if yours > 0 {
      duties.push((-area, id, "DUTY yours={yours} gaps={gaps.size} {description}"))
    }
  }

  duties.sorted().map(it => copy it.2)
}

fn number_in(line: Str) -> Int { line.words().get(1)?.to_int() else panic("no number") }

// A caller who knows only what CHANGES has told it.
data Collector { descriptions: Map<Int, Text> = Map(), after: Int = 0 }

// It has to hear that a parent has ended before it hears of a child.
fn Collector.collect(edit self, changes: Str, history: History) {
  for line in changes.lines() {
    @after = number_in(line)
    change = line.strip_prefix("CHANGE ") else continue
    for parent in history.parents[number_in(change)] {
      expect @descriptions.get(parent) == history.descriptions[parent]
    }

    @descriptions[number_in(change)] = change.trim_prefix("{@after} ")
  }
}

// A district that knows only what CHANGES MINE has told it. `own` has each identity that FIND has
// ever given one of its patches.
data Follower {
  district: Name,
  own: Set<Int> = Set(),
  descriptions: Map<Int, Text> = Map(),
  after: Int = 0,
}

// Its reply is the plain one, without the infestations that have only been other districts'.
fn Follower.collect(edit self, mine: Str, plain: Str, history: History) {
  expect mine.lines() == plain.lines().filter(line => {
    line.strip_prefix("CHANGE ") is not some(change) or @own.has(number_in(change))
  })

  for line in mine.lines() {
    @after = number_in(line)
    change = line.strip_prefix("CHANGE ") else continue
    @descriptions[number_in(change)] = change.trim_prefix("{@after} ")
  }

  expect @descriptions == Map.of(@own.keys(), id => (id, copy history.descriptions[id]))
}

// Half are new and made with care. The rest have a slip, or were sent before, or both.
fn next_draft(edit rng: random.Rng, model: Model, sent: [Draft]) -> Draft {
  earlier = if rng.below(4) == 0 { rng.choice(sent.last_items(6)) } else { none }
  var draft = copy earlier else drafts.random_draft(edit rng, model.surveys)
  if rng.below(3) == 0 { draft.spoil(edit rng) }
  draft
}

// `ask` sends a district's request, and returns the reply without its last newline. This returns
// the kinds of reply that the surveys got.
pub fn check_history<E>(seed: u64, ask: fn(Name, Str) -> Text fails E) -> Set<Text> {
  var rng = random.new(seed), model = Model {}, history = History {}
  var collector = Collector {}, sent = List<Draft>(), kinds = Set<Text>()
  var followers = districts.map(district => Follower { district })
  for _ in 0..24 {
    draft = next_draft(edit rng, model, sent)
    sent.push(draft)
    changes = ask("west", "CHANGES {collector.after}")
    reply = ask(draft.district, draft.request(edit rng))
    kind = model.judge(draft, reply)
    kinds.add(kind)
    if kind != "accepted" { expect ask("west", "CHANGES {collector.after}") == changes }

    found = model.surveys.values().flat_map(it => it.patches).map(patch => {
      Found { patch, id: number_in(ask("west", "FIND {patch.district} {patch.name}")) }
    })

    before = replace(edit model.found, found)
    history.follow(before, model)

    for id, description in history.descriptions {
      parts = model.found
        .filter(it => it.id == id)
        .map(it => { "PART {it.patch.district} {it.patch.name} {it.patch.area}" })
      expect ask("west", "PARTS {id}") == (parts.sorted() + ["OK {description}"]).join("\n")

      gaps = model.gaps(id).map(gap => "GAP {gap.x},{gap.y} {model.owner(gap)}\n")
      expect ask("west", "GAPS {id}") == "{gaps.join("")}OK {description}"
      expect description.contains(" open ") == (gaps != [])
    }

    for district in districts {
      expect ask(district, "DUTIES") == (history.duties(district, model) + ["OK"]).join("\n")
    }

    if rng.below(2) == 0 {
      collector.collect(ask("west", "CHANGES {collector.after}"), history)
      expect collector.descriptions == history.descriptions
    }

    for edit follower in followers {
      (district, request) = (copy follower.district, "CHANGES {follower.after}")
      follower.own.extend(model.found.filter(it => it.patch.district == district).map(it => it.id))
      if rng.below(3) == 0 {
        follower.collect(ask(district, "{request} MINE"), ask(district, request), history)
      }
    }
  }

  for id, _ in history.descriptions {
    expect ask("west", "ANCESTRY {id}") == (history.ancestry(id) + ["OK"]).join("\n")
  }

  kinds
}
