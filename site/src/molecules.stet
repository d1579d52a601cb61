// Beads, and the molecules that are strung from them.

// A carrier is one bead of its own kind, so a reaction keeps carriers just as it keeps atoms.
pub type Element = carbon | oxygen | nitrogen | carrier

// `meal` is the number of the dyed meal that an atom came in with, or 0 if it has no dye.
pub data Kind { element: Element, meal: Int = 0 }

// `serial` lets the picture follow one bead from molecule to molecule.
pub data Bead { kind: Kind, serial: Int }

// Only the latest meal's dye shows.
pub fn Bead.is_dyed(self, latest_meal: Int) -> Bool {
  @kind.meal != 0 and @kind.meal == latest_meal
}

pub table Substance | label: Str {
  sugar             | "sugar"
  chain             | "open sugar"
  triplet           | "triplets"
  fuel              | "fuel"
  six               | "six-rings"
  five              | "five-rings"
  four              | "four-rings"
  soot              | "loose carbon"
  oxygen            | "oxygen"
  exhaust           | "exhaust"
  fat               | "fat"
  amino             | "aminos"
  protein           | "protein"
  ammonia           | "ammonia"
  waste             | "waste"
  charged           | "charged carriers"
  spent             | "spent carriers"
}

const c = Element.carbon
const o = Element.oxygen
const n = Element.nitrogen

// The beads of one molecule, in the order that they're strung.
pub fn Substance.formula(self) -> List<Element> {
  match self {
    :soot => [c]
    :fuel => [c, c]
    :triplet => [c, c, c]
    :four => [c, c, c, c]
    :five => [c, c, c, c, c]
    :sugar | :chain | :six => [c, c, c, c, c, c]
    :fat => [c, c, c, c, c, c, c, c]
    :oxygen => [o, o]
    :exhaust => [c, o, o]
    :amino => [c, c, c, n]
    :protein => [c, c, c, n, c, c, c, n, c, c, c, n]
    :ammonia => [n]
    :waste => [n, n]
    :charged | :spent => [:carrier]
  }
}

pub fn Substance.is_carrier(self) -> Bool { self is :charged | :spent }

// The beads of these substances, laid end to end.
pub spec fn spell(substances: [Substance]) -> [Element] {
  substances.flat_map(substance => substance.formula())
}

pub type Molecule { pub readonly substance: Substance, pub readonly beads: List<Bead> }
  // A molecule always has just the beads that its name says.
  claim @beads.map(bead => bead.kind.element) == @substance.formula()

// Its beads are numbered from `serial`.
pub fn Molecule.new(substance: Substance, serial: Int, meal: Int = 0) -> Molecule {
  claim result.substance == substance
  claim every bead in result.beads { bead.kind.meal == meal }
  claim every kind: Kind {
    result.count(kind)
      == if kind.meal == meal { substance.formula().count_of(kind.element) } else { 0 }
  }

  formula = substance.formula()
  beads = List.filled_by(formula.size, k => Bead {
    kind: Kind { element: formula[k], meal },
    serial: serial + k,
  })

  Molecule { substance, beads }
}

pub fn Molecule.count(self, kind: Kind) -> Int { @beads.count(bead => bead.kind == kind) }

pub spec fn beads_in(molecules: [Molecule], kind: Kind) -> Int {
  molecules.sum(molecule => molecule.count(kind))
}

pub fn molecules_in(molecules: [Molecule], substance: Substance) -> Int {
  molecules.count(molecule => molecule.substance == substance)
}

pub spec fn beads_of(molecules: [Molecule]) -> [Bead] {
  molecules.flat_map(molecule => molecule.beads)
}

pub spec fn substances_of(molecules: [Molecule]) -> [Substance] {
  molecules.map(molecule => molecule.substance)
}

// Every reaction lays its ingredients end to end, and cuts that string of beads in new places.
pub fn restring(ingredients: [Molecule], products: [Substance]) -> List<Molecule> {
  proved require spell(substances_of(ingredients)) == spell(products)
  claim beads_of(result) == beads_of(ingredients)
  claim substances_of(result) == products
  claim every kind: Kind { beads_in(result, kind) == beads_in(ingredients, kind) }

  made = cut(join(ingredients), products)
  proof counts_string(ingredients)
  proof counts_string(made)
  made
}

proof fn counts_string(molecules: [Molecule]) {
  claim every kind: Kind {
    beads_in(molecules, kind) == beads_of(molecules).count(bead => bead.kind == kind)
  }

  if molecules.size > 0 { counts_string(molecules[1..]) }
}

fn join(molecules: [Molecule]) -> List<Bead> {
  claim result == beads_of(molecules)
  claim result.map(bead => bead.kind.element) == spell(substances_of(molecules))

  var string = List<Bead>()
  for molecule in molecules { string.extend(molecule.beads) }

  string
}

fn cut(string: [Bead], products: [Substance]) -> List<Molecule> {
  proved require string.map(bead => bead.kind.element) == spell(products)
  claim beads_of(result) == string
  claim substances_of(result) == products

  var made = List<Molecule>(), from = 0
  for at, substance in products {
    invariant 0 <= from <= string.size and beads_of(made) == string[..from]
    invariant substances_of(made) == products[..at]
    invariant string[from..].map(bead => bead.kind.element) == spell(products[at..])

    to = from + substance.formula().size
    made.push(Molecule { substance, beads: string[from..to] })
    from = to
  }

  made
}
