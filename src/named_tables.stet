// Finds the tables that steps and rules name, for the warnings of those that are empty.
part of syntax

// Returns the tables that a rule names, each once, in the order that they're written.
pub fn Rule.tables(self) -> List<Text> {
  var names = Set<Text>()
  Expression.aggregate(:all, @selection, @test).add_tables(edit names)
  names.keys()
}

// Returns the same for some steps.
pub fn tables_of(steps: [Step]) -> List<Text> {
  var names = Set<Text>()
  for step in steps { step.command.add_tables(edit names) }
  names.keys()
}

fn Command.add_tables(self, edit names: Set<Text>) {
  match self {
    :insert(address, _) | :put(address, _) => address.add_tables(edit names)
    :update(target, _) | :delete(target) => match target {
      :one(address) => address.add_tables(edit names)
      :selected(selection) => selection.add_tables(edit names)
    }
    :assume(assumption) => assumption.add_tables(edit names)
  }

  if self is :insert(_, fields) | :put(_, fields) | :update(_, fields) {
    for field in fields { field.value.add_tables(edit names) }
  }
}

fn Address.add_tables(self, edit names: Set<Text>) {
  names.add(@table_name)
  @id.add_tables(edit names)
}

fn Selection.add_tables(self, edit names: Set<Text>) {
  names.add(@table_name)
  @filter.add_tables(edit names)
}

fn Expression.add_tables(self, edit names: Set<Text>) {
  match self {
    :literal(_) => {}
    :field(reference, _) | :exists(reference, _) => if reference is :keyed(address) {
      address.add_tables(edit names)
    }
    :arithmetic(first, rest) => {
      first.add_tables(edit names)
      for (_, operand) in rest { operand.add_tables(edit names) }
    }
    :compare(left, _, right) => {
      left.add_tables(edit names)
      right.add_tables(edit names)
    }
    :negation(inner) => inner.add_tables(edit names)
    :conjunction(parts) | :disjunction(parts) => for each in parts { each.add_tables(edit names) }
    :aggregate(_, selection, body) => {
      selection.add_tables(edit names)
      body.add_tables(edit names)
    }
  }
}
