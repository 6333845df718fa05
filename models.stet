// The models that can be fitted, and ways to list them. rivals.stet chooses the default ones.

part of unseen

// The names of two lists, in either order.
pub type Pair = (Text, Text)

// A log-linear model. Each list finds its own share of the population, and the two lists of each
// pair may attract or avoid each other. With no pairs and no variation, all the lists are
// independent.
pub data Model { pairs: List<Pair> = [], variation: Variation? = none }

// Allows for members that are harder to find than others. The expected count of a pattern of j
// lists is multiplied by (offset + j)^-s, for a strength s that's fitted, and is never negative.
pub table Variation | offset: F64 {
  mild              | 10.0
  strong            | 3.5
}

// Returns a name such as "independent", "Ann*Bo + Bo*Cy" or "Ann*Bo + mild variation".
pub fn Model.name(self) -> Text {
  var terms = @pairs.map(((first, second)) => "{first}*{second}")
  if @variation is some(kind) { terms.push("{kind.name} variation") }
  if terms.is_empty() { "independent" } else { terms.join(" + ") }
}

pub type BadPair = unknown_list(Text) | same_list(Text)

BadPair is Shown {
  fn text(self) -> Text {
    match self {
      :unknown_list(name) => "a model refers to {name}, but no list has that name"
      :same_list(name) => "a model pairs {name} with itself"
    }
  }
}

// Returns each of the model's pairs once, as the positions of its lists, with the earlier first.
fn Model.links(self, names: [Text]) -> List<(Int, Int)> fails BadPair {
  claim fails == not @is_valid_for(names)
  claim if succeeds {
    every at, (a, b) in result {
      0 <= a < b < names.size and @has_pair(names[a], names[b]) and not result[..at].has((a, b))
    }
  }

  claim if succeeds {
    every pair in @pairs {
      any (a, b) in result { pair == (names[a], names[b]) or pair == (names[b], names[a]) }
    }
  }

  var links = Set<(Int, Int)>()
  for (first, second) in @pairs {
    a = names.find(first) else fail :unknown_list(first)
    b = names.find(second) else fail :unknown_list(second)
    if a == b { fail :same_list(first) }
    links.add((min(a, b), max(a, b)))
  }

  links.into_list()
}

// Each of the model's pairs names two different lists.
pub spec fn Model.is_valid_for(self, names: [Text]) -> Bool {
  every (first, second) in @pairs { names.has(first) and names.has(second) and first != second }
}

pub spec fn Model.has_pair(self, first: Text, second: Text) -> Bool {
  @pairs.has((first, second)) or @pairs.has((second, first))
}

// Returns every pair of the lists.
pub fn Tally.pairs(self) -> List<Pair> { pairs_of(@names) }

fn pairs_of<T: Copy>(items: [T]) -> List<(T, T)> {
  var pairs = List<(T, T)>()
  for i, first in items {
    for second in items[i + 1..] { pairs.push((first, second)) }
  }

  pairs
}

// Returns a model for each choice of at most `most` of these pairs, with the smaller ones first.
// Without `most`, n pairs give 2^n models.
pub fn models_from(pairs: [Pair], most: Size? = none) -> List<Model> {
  // These are the models so far that have room for another pair, and those that don't.
  var open = List<Model>(), full = List<Model>()
  if most == 0 { full.push(Model {}) } else { open.push(Model {}) }
  for pair in pairs {
    for at in 0..open.size {
      model = Model { pairs: open[at].pairs + [pair] }
      if model.pairs.size == most { full.push(model) } else { open.push(model) }
    }
  }

  open.sorted_by(model => model.pairs.size) + full
}
