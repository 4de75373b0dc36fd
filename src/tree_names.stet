// The table that gives each of a tree's named features an id, and the ways from text to ids and
// back.
part of tree

// The name and value of each named feature, at the position that's its id.
type Names = Map<(Text, Text), ()>

spec fn is_known(names: Names, fact: IdFact) -> Bool {
  if fact is :named(id) { id < names.size } else { true }
}

internal spec fn Tree.knows(self, fact: IdFact) -> Bool { is_known(@names, fact) }

// A name that's new gets the next id.
fn rated_fact(edit names: Names, feature: Feature, position: Size) -> RatedFact {
  claim keeps_ids(old names, names) and stands_for(result, feature, position, names)

  match feature {
    :named(name, value, stability) => RatedFact {
      fact: :named(names.position_or_insert((name, value), ())),
      stability,
    }
    :position(stability) => RatedFact { fact: :position(position), stability }
  }
}

spec fn stands_for(rated: RatedFact, feature: Feature, position: Size, names: Names) -> Bool {
  match feature {
    :named(name, value, stability) => rated.stability == stability
      and rated.fact is :named(id)
      and id < names.size
      and names.key_at(id) == (name, value)
    :position(stability) => rated == RatedFact { fact: :position(position), stability }
  }
}

// Whether each name still has the id that it had.
spec fn keeps_ids(before: Names, after: Names) -> Bool { before.keys().is_prefix_of(after.keys()) }

proof fn new_names_match_no_old_id(before: Names, after: Names) {
  require keeps_ids(before, after)
  claim every fact: Fact {
    id_fact_in(after, fact) == id_fact_in(before, fact)
      or not (is_known(before, id_fact_in(after, fact))
        or is_known(before, id_fact_in(before, fact)))
  }
}

// A feature that isn't listed gets an id that no node has.
fn id_in(names: Names, name: Str, value: Str) -> NameId {
  names.position((name, value)) else names.size
}

fn id_fact_in(names: Names, fact: Fact) -> IdFact {
  match fact {
    :named(name, value) => :named(id_in(names, name, value))
    :position(index) => :position(index)
    :root => :root
  }
}

internal fn Tree.to_id_fact(self, fact: Fact) -> IdFact { id_fact_in(@names, fact) }

internal fn Tree.to_id_clue(self, clue: Clue) -> IdClue {
  place: IdPlace = match clue.place {
    :up(levels) => :up(levels)
    :any_ancestor => :any_ancestor
    :below => :below
    :in_group(name, value) => :in_group(id_in(@names, name, value))
  }

  IdClue { place, fact: @to_id_fact(clue.fact) }
}

// Puts the text back in a clue about this tree's features.
internal fn Tree.spell(self, clue: IdClue) -> Clue {
  require if clue.fact is :named(id) { id < @names.size }
  require if clue.place is :in_group(id) { id < @names.size }
  claim @to_id_clue(result) == clue

  place: Place = match clue.place {
    :up(levels) => :up(levels)
    :any_ancestor => :any_ancestor
    :below => :below
    :in_group(id) => :in_group(@names.key_at(id).0, @names.key_at(id).1)
  }

  fact: Fact = match clue.fact {
    :named(id) => :named(@names.key_at(id).0, @names.key_at(id).1)
    :position(index) => :position(index)
    :root => :root
  }

  Clue { place, fact }
}

const max_ordinary_bytes = 1_000

// Whether it's a feature whose value would make an address bulky, as a data URL would.
internal fn Tree.is_long(self, fact: IdFact) -> Bool {
  fact is :named(id) and id < @names.size and @names.key_at(id).1.size > max_ordinary_bytes
}

internal fn Tree.has_long_names(self) -> Bool {
  @names.any(((_, value), _) => value.size > max_ordinary_bytes)
}
