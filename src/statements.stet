// How each kind of statement counts toward the limits, and which `clear`s are a variable's stores.
//
// Stores are proposed straight after a declaration, so a `clear` there is special in two ways. It's
// folded into its variable's `cleared` bytes, and it isn't counted. A proposed store has to get
// both where it matters, but other `clear`s may get just one.

pub type StatementKind =
  | declaration(variable: Size, has_value: Bool)
  | clear
  | branch(conditions: Int)
  | call
  | exit    // A `return`.
  | simple  // An assignment or a send.

// What a statement comes straight after in its block, apart from any `clear`s.
pub type Lead = parameters(is_public: Bool) | declaration(variable: Size, has_value: Bool) | other

// Returns the lead of the statement after one of this kind.
pub fn Lead.past(self, kind: StatementKind) -> Lead {
  match kind {
    :declaration(variable, has_value) => :declaration(variable, has_value)
    :clear => self
    :branch(_) | :call | :exit | :simple => :other
  }
}

// Whether a `clear` here is one of the variable's stores, because nothing has set it since it was
// declared.
pub fn Lead.takes_stores_of(self, variable: Size) -> Bool {
  match self {
    // Only a parameter can be named here. Those of an unmarked routine get stores too, unless it
    // turns out to be called.
    :parameters(_) => true
    :declaration(declared, has_value) => declared == variable and not has_value
    :other => false
  }
}

// Whether a `clear` here is left out of the count, so that `--fix` can't make a file too large.
fn Lead.exempts_clears(self) -> Bool {
  match self {
    // A routine's count only matters if it's called, and then only a public one's parameters get
    // stores.
    :parameters(is_public) => is_public
    // No store is proposed after an initial value, but the limit exempts any declaration's.
    :declaration(_, _) => true
    :other => false
  }
}

// Returns how many statements this counts as, not including those in its arms or its callee.
pub fn StatementKind.count(self, lead: Lead) -> Int {
  match self {
    :declaration(_, _) | :simple => 1
    :clear => if lead.exempts_clears() { 0 } else { 1 }
    :branch(conditions) => conditions
    :call | :exit => 0  // Calls have a limit of their own.
  }
}
