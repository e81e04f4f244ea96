// A slow model of the spec, which shares no code with the program. It has no patches and remembers
// no results: a snapshot is a whole copy, and every look at a scenario reruns its commands.

// The records are `t[0]` to `t[2]`, and each has one number, `n`.
pub type Slot = Int where 0 <= it <= 2
pub type Amount = Int where 0 <= it <= 4
pub type World = [Int?; 3]

pub type Line =
  | put(Slot, Amount)
  | insert(Slot, Amount)
  | mix(Slot, source: Slot)
  | delete(Slot)
  | raise_below(Amount)
  | assume_exists(Slot)
  | assume_total_at_most(Amount)

pub fn Line.source(self) -> Text {
  match self {
    :put(slot, n) => "put t[{slot}] \{ n: {n} }"
    :insert(slot, n) => "insert t[{slot}] \{ n: {n} }"
    :mix(slot, source) => "update t[{slot}] \{ n: (it.n * 2 + t[{source}].n + 1) % 7 }"
    :delete(slot) => "delete t[{slot}]"
    :raise_below(n) => "update r in t where r.n < {n} \{ n: r.n + 1 }"
    :assume_exists(slot) => "assume exists(t[{slot}])"
    :assume_total_at_most(n) => "assume sum(r in t: r.n) <= {n * 2}"
  }
}

// Returns none if the line fails.
fn Line.run(self, take world: World) -> World? {
  match self {
    :put(slot, n) => world[slot] = n
    :insert(slot, n) => if world[slot] is none { world[slot] = n } else { return none }
    :mix(slot, source) => world[slot] = ((try world[slot]) * 2 + (try world[source]) + 1) % 7
    :delete(slot) => if world[slot] is none { return none } else { world[slot] = none }
    :raise_below(limit) => for slot in 0..3 {
      if world[slot] is some(n) and n < limit { world[slot] = n + 1 }
    }
    :assume_exists(slot) => _ = try world[slot]
    :assume_total_at_most(limit) => if world.sum(n => n else 0) > limit * 2 { return none }
  }

  world
}

pub data Run { world: World, failed: List<Bool> }

fn run_lines(lines: [Line], base: World) -> Run {
  var run = Run { world: base, failed: [] }
  for line in lines {
    next = line.run(run.world)
    run.failed.push(next is none)
    run.world = next else run.world
  }

  run
}

pub type Footing = frozen(World) | on(Text)
pub data Plan { footing: Footing, lines: List<Line> = [] }

// Each action returns false, and changes nothing, if it's refused.
pub data Mill { live: World = [1, 2, none], plans: Map<Text, Plan> = Map() }

fn Mill.base(self, name: Str) -> World {
  match @plans[name].footing {
    :frozen(world) => world
    :on(parent) => @look(parent).world
  }
}

pub fn Mill.look(self, name: Str) -> Run { run_lines(@plans[name].lines, @base(name)) }

fn Mill.stack(self, name: Str) -> List<Text> {
  if @plans[name].footing is :on(parent) { @stack(parent) + [name] } else { [name] }
}

pub fn Mill.behind(self, name: Str) -> Int {
  snapshot = @base(@stack(name)[0])
  [0, 1, 2].count(slot => snapshot[slot] != @live[slot])
}

pub fn Mill.edit_live(edit self, lines: [Line]) -> Bool {
  run = run_lines(lines, @live)
  if run.failed.has(true) { return false }
  @live = run.world
  true
}

pub fn Mill.open(edit self, name: Str, parent: Text?) -> Bool {
  if @plans.has(name) { return false }
  @plans[name] = Plan { footing: if parent is some(on) { :on(on) } else { :frozen(@live) } }
  true
}

pub fn Mill.splice(edit self, name: Str, at: Int, removed: Int, added: [Line]) -> Bool {
  lines = @plans[name].lines[..at] + added + @plans[name].lines[at + removed..]
  failed = run_lines(lines, @base(name)).failed
  for offset, line in added {
    if failed[at + offset] and not line.source().starts_with("assume") { return false }
  }

  @plans[name].lines = lines
  true
}

pub fn Mill.refresh(edit self, name: Str) -> Bool {
  if @plans[name].footing is :on(_) { return @behind(name) == 0 }
  @plans[name].footing = :frozen(@live)
  true
}

pub fn Mill.promote(edit self, name: Str) -> Bool {
  before = copy self
  stack = before.stack(name)
  if not @edit_live(stack.flat_map(member => before.plans[member].lines)) { return false }
  @plans.retain((other, _) => not stack.has(other))
  for other, edit plan in @plans {
    if plan.footing is :on(parent) and stack.has(parent) {
      plan.footing = :frozen(before.base(other))
    }
  }

  true
}

pub fn Mill.discard(edit self, name: Str, recursive: Bool) -> Bool {
  doomed = @plans.keys().filter(other => @stack(other).has(name))
  if doomed.size > 1 and not recursive { return false }
  @plans.retain((other, _) => not doomed.has(other))
  true
}
