// A slow model of the spec, which shares no code with the program. It has no patches and remembers
// no results: a snapshot is a whole copy, and every look at a scenario reruns its commands.

// The records are `t[0]` to `t[2]`, and each has one number, `n`.
pub type Slot = Int where 0 <= it <= 2
pub type Amount = Int where 0 <= it <= 4
pub type World = [Int?; 3]

pub type Line =
  | put(Slot, Amount)
  | insert(Slot, Amount)
  | mix(Slot, source: Slot)
  | delete(Slot)
  | raise_below(Amount)
  | assume_exists(Slot)
  | assume_total_at_most(Amount)

pub fn Line.source(self) -> Text {
  match self {
    :put(slot, n) => "put t[{slot}] \{ n: {n} }"
    :insert(slot, n) => "insert t[{slot}] \{ n: {n} }"
    :mix(slot, source) => "update t[{slot}] \{ n: (it.n * 2 + t[{source}].n + 1) % 7 }"
    :delete(slot) => "delete t[{slot}]"
    :raise_below(n) => "update r in t where r.n < {n} \{ n: r.n + 1 }"
    :assume_exists(slot) => "assume exists(t[{slot}])"
    :assume_total_at_most(n) => "assume sum(r in t: r.n) <= {n * 2}"
  }
}

// Returns none if the line fails.
fn Line.run(self, take world: World) -> World? {
  match self {
    :put(slot, n) => world[slot] = n
    :insert(slot, n) => if world[slot] is none { world[slot] = n } else { return none }
    :mix(slot, source) => world[slot] = ((try world[slot]) * 2 + (try world[source]) + 1) % 7
    :delete(slot) => if world[slot] is none { return none } else { world[slot] = none }
    :raise_below(limit) => for slot in 0..3 {
      if world[slot] is some(n) and n < limit { world[slot] = n + 1 }
    }
    :assume_exists(slot) => _ = try world[slot]
    :assume_total_at_most(limit) => if world.sum(n => n else 0) > limit * 2 { return none }
  }

  world
}

pub data Run { world: World, failed: List<Bool> }

fn run_lines(lines: [Line], base: World) -> Run {
  var run = Run { world: base, failed: [] }
  for line in lines {
    next = line.run(run.world)
    run.failed.push(next is none)
    run.world = next else run.world
  }

  run
}

// A mill rule, which each record has to keep.
pub type Law = at_most(Amount) | above(Slot) | share_of_total(Amount) | even_if_above(Slot, Amount)

pub fn Law.source(self) -> Text {
  match self {
    :at_most(n) => "r in t: r.n <= {n}"
    :above(slot) => "r in t where r.id != {slot}: r.n > t[{slot}].n"
    :share_of_total(n) => "r in t: sum(o in t: o.n) < r.n + {n}"
    :even_if_above(slot, n) => "r in t where t[{slot}].n > {n}: r.n % 2 == 0"
  }
}

type Verdict = kept | unknown | wrong | missed_by(Int)

fn Law.verdict(self, world: World, slot: Int) -> Verdict {
  n = world[slot] else return :kept
  match self {
    :at_most(limit) => if n <= limit { :kept } else { :missed_by(n - limit) }
    :above(other) => {
      floor = world[other] else return :unknown
      if other == slot or n > floor { :kept } else { :missed_by(floor - n) }
    }
    :share_of_total(limit) => {
      rest = world.sum(each => each else 0) - n
      if rest < limit { :kept } else { :missed_by(rest - limit) }
    }
    :even_if_above(other, limit) => {
      if (world[other] else return :unknown) > limit and n % 2 == 1 { :wrong } else { :kept }
    }
  }
}

fn is_worse(now: Verdict, was: Verdict) -> Bool {
  if now is :missed_by(miss) and was is :missed_by(earlier) { return miss > earlier }
  now != :kept and now != was
}

pub type Footing = frozen(World) | on(Text)
pub data Plan { footing: Footing, lines: List<Line> = [] }

// Each action returns false, and changes nothing, if it's refused.
pub data Mill {
  live: World = [1, 2, none],
  plans: Map<Text, Plan> = Map(),
  laws: Map<Text, Law> = Map(),
}

// Lists the rules and records that `is_listed` picks.
fn Mill.cases(self, is_listed: fn(Law, Int) -> Bool) -> List<Text> {
  var cases = List<Text>()
  for name in @laws.keys().sorted() {
    for slot in 0..3 {
      if is_listed(@laws[name], slot) { cases.push("{name} t[{slot}]") }
    }
  }

  cases
}

pub fn Mill.breaches(self, world: World) -> List<Text> {
  @cases((law, slot) => law.verdict(world, slot) != :kept)
}

// The breaches that can grow unseen, as they have no miss.
pub fn Mill.unmeasured(self) -> List<Text> {
  @cases((law, slot) => law.verdict(@live, slot) is :unknown | :wrong)
}

// The breaches that stand in a promotion's way. There are none if a step fails.
pub fn Mill.objections(self, name: Str) -> List<Text> {
  run = run_lines(@stack(name).flat_map(member => @plans[member].lines), @live)
  if run.failed.has(true) { return [] }
  @cases((law, slot) => is_worse(law.verdict(run.world, slot), law.verdict(@live, slot)))
}

fn Mill.base(self, name: Str) -> World {
  match @plans[name].footing {
    :frozen(world) => world
    :on(parent) => @look(parent).world
  }
}

pub fn Mill.look(self, name: Str) -> Run { run_lines(@plans[name].lines, @base(name)) }

pub fn Mill.stack(self, name: Str) -> List<Text> {
  if @plans[name].footing is :on(parent) { @stack(parent) + [name] } else { [name] }
}

pub fn Mill.behind(self, name: Str) -> Int {
  snapshot = @base(@stack(name)[0])
  [0, 1, 2].count(slot => snapshot[slot] != @live[slot])
}

pub fn Mill.edit_live(edit self, lines: [Line]) -> Bool {
  run = run_lines(lines, @live)
  if run.failed.has(true) { return false }
  @live = run.world
  true
}

pub fn Mill.open(edit self, name: Str, parent: Text?) -> Bool {
  if @plans.has(name) { return false }
  @plans[name] = Plan { footing: if parent is some(on) { :on(on) } else { :frozen(@live) } }
  true
}

pub fn Mill.splice(edit self, name: Str, at: Int, removed: Int, added: [Line]) -> Bool {
  lines = @plans[name].lines[..at] + added + @plans[name].lines[at + removed..]
  failed = run_lines(lines, @base(name)).failed
  for offset, line in added {
    if failed[at + offset] and not line.source().starts_with("assume") { return false }
  }

  @plans[name].lines = lines
  true
}

pub fn Mill.refresh(edit self, name: Str) -> Bool {
  if @plans[name].footing is :on(_) { return @behind(name) == 0 }
  @plans[name].footing = :frozen(@live)
  true
}

pub fn Mill.restack(edit self, name: Str, parent: Text?) -> Bool {
  if parent is some(on) and @stack(on).has(name) { return false }
  @plans[name].footing = if parent is some(on) { :on(on) } else { :frozen(@live) }
  true
}

pub fn Mill.promote(edit self, name: Str) -> Bool {
  if not @objections(name).is_empty() { return false }
  before = copy self
  stack = before.stack(name)
  if not @edit_live(stack.flat_map(member => before.plans[member].lines)) { return false }
  @plans.retain((other, _) => not stack.has(other))
  for other, edit plan in @plans {
    if plan.footing is :on(parent) and stack.has(parent) {
      plan.footing = :frozen(before.base(other))
    }
  }

  true
}

pub fn Mill.discard(edit self, name: Str, recursive: Bool) -> Bool {
  doomed = @plans.keys().filter(other => @stack(other).has(name))
  if doomed.size > 1 and not recursive { return false }
  @plans.retain((other, _) => not doomed.has(other))
  true
}
