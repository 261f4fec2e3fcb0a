// Goes back down from a vehicle whose total is known, to say where the total comes from and which
// of its parts are unknown. The summaries show which components are worth entering.
import big { Nat }
import ./catalog { Scope }
import ./dates { Day }
import ./piece_counts
import ./planner
import ./rollup { Quantity, Summary, Use, times }
import ./saved_levels
import ./storage/store { Store }
import ./subgraph { Levels, Subgraph }

pub data Step { part: Text, quantity: Quantity }

// The steps lead from the vehicle, which isn't among them, down to a basic part.
pub data Contribution { steps: List<Step>, milligrams: Nat }

// `pieces` is how many the whole vehicle has.
pub data UnknownPart { part: Text, pieces: Nat, reason: Reason }

// Why a part is unknown on a day.
pub type Reason =
  | undeclared        // It has neither a declaration nor a parts list, on any date.
  | no_parts_list     // It's an assembly, but has no component on the day.
  | other_dates       // It's declared, but not for the day.
  | other_substances  // The day's declaration is partial, and doesn't name the substance.

// Says why a part's amount is unknown on a day, supposing that it is.
fn reason_for(part: catalog.Part, day: Day) -> Reason {
  match part {
    :undeclared => :undeclared
    :assembly(_) => :no_parts_list
    :declared(history) => if history.on(day) is none { :other_dates } else { :other_substances }
  }
}

// `heaviest` is the most that a path through this step contributes to one piece of the assembly.
data Branch { step: Step, heaviest: Nat, is_complete: Bool }

// A part's components that aren't clean, heaviest first, and then in order of name.
data Expansion { is_assembly: Bool, reason_if_unknown: Reason, branches: List<Branch> }

// Vehicles share the `expansions`, so that a part is read once.
pub type Explainer {
  scope: Scope,
  pub readonly summaries: Map<Text, Summary>,
  expansions: Map<Text, Expansion> = Map(),
}

// `summaries` has to have the vehicles, and each part of theirs that's neither clean nor saved.
pub fn Explainer.new(take scope: Scope, take summaries: Map<Text, Summary>) -> Explainer {
  Explainer { scope, summaries }
}

pub fn Explainer.summary(self, vehicle: Str) -> Summary {
  @summaries.get(vehicle) else panic("a plan has each vehicle")
}

// A component of a finished assembly that has no summary was left out because it's clean.
fn Explainer.component_summary(self, edit store: Store, name: Str) -> Summary {
  if @summaries.get(name) is some(summary) { return summary }
  saved_levels.get(edit store, @scope, name) else Summary {}
}

fn Explainer.expand(edit self, edit store: Store, name: Str) {
  if @expansions.has(name) { return }
  part = catalog.part(edit store, name)
  var branches = List<Branch>()
  if part is :assembly(links) {
    for (component, quantity) in planner.in_effect(links, @scope.day) {
      summary = @component_summary(edit store, component)
      if summary.is_complete() and summary.milligrams.is_zero() { continue }
      branches.push(Branch {
        step: Step { part: component, quantity },
        heaviest: times(summary.heaviest_path, quantity),
        is_complete: summary.is_complete(),
      })
    }
  }

  branches.sort_with(is_heavier)
  @expansions[name] = Expansion {
    is_assembly: part is :assembly(_),
    reason_if_unknown: reason_for(part, @scope.day),
    branches,
  }
}

fn is_heavier(a: Branch, b: Branch) -> Bool {
  order = a.heaviest.compare(b.heaviest)
  order > 0 or (order == 0 and a.step.part < b.step.part)
}

fn Explainer.expansion(self, name: Str) -> read Expansion {
  @expansions.get(name) else panic("a part is expanded before it's entered")
}

// A path from the vehicle as far as `step`. `parent` is the position of the path without that step.
data Prefix { parent: Size?, step: Step, pieces: Nat }

// A prefix and one of its part's branches, by their positions. `best` is what the heaviest path
// that starts that way contributes.
data Candidate { best: Nat, prefix: Size, branch: Size }

// Among equals, the newest comes first, so that the search finishes one path before it starts the
// next, however many of them tie.
fn is_better(a: Candidate, b: Candidate) -> Bool {
  order = a.best.compare(b.best)
  order > 0 or (order == 0 and a.prefix > b.prefix)
}

// Returns up to `count` paths, heaviest first. Each part's heaviest path is known exactly, so the
// search enters only the parts that are on the paths that it returns.
pub fn Explainer.heaviest_paths(
  edit self,
  edit store: Store,
  vehicle: Str,
  count: Size,
) -> List<Contribution> {
  root = Prefix { parent: none, step: Step { part: vehicle, quantity: 1 }, pieces: Nat.from_u64(1) }
  var prefixes: List<Prefix> = [root], candidates = Heap<Candidate>(), found = List<Contribution>()
  var best = @summary(vehicle).heaviest_path
  while found.size < count and not best.is_zero() {
    newest = prefixes.size - 1
    @expand(edit store, prefixes[newest].step.part)
    if not @expansion(prefixes[newest].step.part).is_assembly {
      found.push(Contribution { steps: steps_of(prefixes, newest), milligrams: best })
    }

    // A branch is only offered once the one before it is taken, so a long list costs no more.
    @offer(edit candidates, prefixes, newest, 0)
    taken = candidates.pop(is_better) else break
    @offer(edit candidates, prefixes, taken.prefix, taken.branch + 1)

    parent = prefixes[taken.prefix]
    step = @expansion(parent.step.part).branches[taken.branch].step
    pieces = times(parent.pieces, step.quantity)
    prefixes.push(Prefix { parent: taken.prefix, step, pieces })
    best = taken.best
  }

  found
}

fn Explainer.offer(
  self,
  edit candidates: Heap<Candidate>,
  prefixes: [Prefix],
  prefix: Size,
  branch: Size,
) {
  next = @expansion(prefixes[prefix].step.part).branches.get(branch) else return
  best = prefixes[prefix].pieces.mul(next.heaviest)
  candidates.push(Candidate { best, prefix, branch }, is_better)
}

fn steps_of(prefixes: [Prefix], last: Size) -> List<Step> {
  var steps = List<Step>(), at = last
  while prefixes[at].parent is some(parent) {
    steps.push(prefixes[at].step)
    at = parent
  }

  steps.reversed()
}

// The unknown parts of some vehicles. `counts` refers to them by their positions in `parts`.
pub type UnknownCounts { parts: List<Text>, counts: Map<Text, List<(Size, Nat)>> }

// The vehicles are taken together, so that what they share isn't gone through for each.
pub fn Explainer.count_unknowns(edit self, edit store: Store, vehicles: [Text]) -> UnknownCounts {
  incomplete = vehicles.filter(vehicle => not @summary(vehicle).is_complete())
  Levels { names, nodes, .. } = @incomplete_parts(edit store, incomplete).into_levels()

  wanted = Set.of(incomplete)
  var positions = Set<Size>()
  for at, name in names {
    if wanted.has(name) { positions.add(at) }
  }

  var counts = Map<Text, List<(Size, Nat)>>()
  for count in take piece_counts.of_unknown(nodes, positions) {
    counts.get_or_insert(names[count.vehicle], []).push((count.part, count.pieces))
  }

  UnknownCounts { parts: names, counts }
}

// Returns every unknown part in one of the vehicles that `unknowns` is about, in order of name.
pub fn Explainer.unknown_parts(self, unknowns: UnknownCounts, vehicle: Str) -> List<UnknownPart> {
  // The list accounts for each unknown piece. That's checked on every call.
  claim if @summaries.get(vehicle) is some(summary) {
    result.sum(each => each.pieces.value()) == summary.unknown_pieces.value()
      and result.is_empty() == summary.is_complete()
  }

  summary = @summary(vehicle)
  if summary.is_complete() { return [] }

  counts = unknowns.counts.get(vehicle) else panic("an incomplete vehicle has an unknown part")
  var found = List<UnknownPart>(), all_pieces = Nat.zero()
  for (at, pieces) in counts {
    invariant all_pieces.value() == found.sum(each => each.pieces.value())

    part = unknowns.parts[at]
    found.push(UnknownPart { part, pieces, reason: @expansion(part).reason_if_unknown })
    all_pieces = all_pieces.add(pieces)
  }

  if all_pieces != summary.unknown_pieces { panic("the counts add up to the total's") }
  found.sort_by(each => each.part[..])
  found
}

fn Explainer.incomplete_parts(edit self, edit store: Store, vehicles: [Text]) -> Subgraph {
  var parts = Subgraph(), next = 0
  for vehicle in vehicles { _ = parts.reach(vehicle) }
  while next < parts.names.size {
    @expand(edit store, parts.names[next])
    var uses = List<Use>()
    for branch in @expansion(parts.names[next]).branches {
      if branch.is_complete { continue }
      uses.push(Use { component: parts.reach(branch.step.part), quantity: branch.step.quantity })
    }

    if not uses.is_empty() { parts.nodes[next] = :assembly(uses) }
    next += 1
  }

  parts
}
