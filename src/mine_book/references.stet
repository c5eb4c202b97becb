// Registers and corrects references, and finds the open shipments that a correction has outdated.
part of mine_book

pub fn MineBook.add_reference(edit self, _by: Engineer, reference: Reference) {
  // An earlier release may have saved a name that's no longer allowed. Registering it again gets
  // 400 if its spelling is at fault, and `taken` if it's U+FFFD. To keep both of those answers,
  // `taken` has to come between the two parts of the check.
  if @references.has(reference.name) and new_names.is_plainly_spelled(reference.name) {
    fail error.conflict("a reference already has that name", code: "taken")
  }

  new_names.check(reference.name) catch e { fail error.with_field(e, "name") }
  @references.insert(reference.name, reference)
}

pub fn MineBook.reference(self, _by: Engineer, name: Str) -> Reference {
  error.found(@references.get(name))
}

// The present grade of a reference that a shipment has used.
pub fn MineBook.grade_of(self, _by: Engineer, name: Str) -> Copper {
  @references.read(name, it => it.copper) else panic("no reference is ever removed")
}

pub fn MineBook.earlier_figures(self, _by: Engineer, name: Str) -> List<Figures> {
  @replaced.get(name) else []
}

pub fn MineBook.list_references(self, _by: Engineer, wanted: Wanted) -> Listing<Reference> {
  paging.listing(@references.all().page(wanted.from, wanted.limit, (_, reference) => reference))
}

// A shipment that's already sent keeps the figures in its plan, even if it's still open, since
// nobody may change how it's judged.
pub fn MineBook.correct_reference(edit self, by: Engineer, name: Str, figures: Figures) {
  claim succeeds == ((old @references).row(name) is not none)
  claim if fails { identical(self, old self) }
  claim if succeeds {
    @references.row(name) is some(now)
      and now.copper == figures.copper
      and now.deviation == figures.deviation
  }

  // No other reference changes, and no plan, verdict or sample.
  claim @references.differs_only_at(old @references, name)
  claim identical(self, MineBook { ..old self, references: @references, replaced: @replaced })

  // No figures are lost.
  claim every other: Text, had: Figures {
    if (old self).has_had(other, had) { @has_had(other, had) }
  }

  reference = @reference(by, name)
  if reference.figures() == figures { return }

  @replaced.put(name, @earlier_figures(by, name) + [reference.figures()])
  @references.put(name, Reference {
    ..reference,
    copper: figures.copper,
    deviation: figures.deviation,
  })
}

// The names of the references that an open shipment's bags have under figures since corrected. The
// shipment is outdated while there are any.
pub fn MineBook.outdated_references(
  self,
  _by: Engineer,
  lab: LabBook,
  shipment: Int,
) -> List<Text> {
  claim result.is_empty() == (not lab.is_open(shipment) or @has_present_figures(shipment))

  if not lab.is_open(shipment) { return [] }
  @plans.read(shipment, plan => @corrected_in(plan)) else panic("sending saves a plan")
}

fn MineBook.corrected_in(self, plan: Plan) -> List<Text> {
  claim result.is_empty() == plan.contents.all(content => @is_current(content))

  var names = Set<Text>()
  for done, content in plan.contents {
    invariant names.is_empty() == plan.contents[..done].all(it => @is_current(it))

    :reference(sent) = content else continue
    present =
      @references.read(sent.name, it => it.figures()) else panic("no reference is ever removed")
    if present != sent.figures() { names.add(sent.name) }
  }

  names.keys().sorted()
}

// The rest are for the claims above.

spec fn MineBook.has_had(self, name: Str, figures: Figures) -> Bool {
  (@references.row(name) is some(it)
      and it.copper == figures.copper
      and it.deviation == figures.deviation)
    or (@replaced.row(name) is some(earlier) and earlier.has(figures))
}

// Each reference in the shipment's bags still has the figures that it was sent with.
spec fn MineBook.has_present_figures(self, shipment: Int) -> Bool {
  @plans.row(shipment) is some(plan) and plan.contents.all(content => @is_current(content))
}

spec fn MineBook.is_current(self, content: Content) -> Bool {
  :reference(sent) = content else return true
  @references.row(sent.name) is some(now)
    and now.copper == sent.copper
    and now.deviation == sent.deviation
}
