// What is recorded about builders and their builds.

// Identifies a package, a builder or an owner. Names are compared byte for byte.
pub type Name = Text where not it.is_empty(), "a name can't be empty"

// Stands for a build's output. Only equality matters. An empty one is refused, since builds that
// produced nothing would otherwise confirm each other.
pub type Fingerprint = List<u8> where not it.is_empty(), "a fingerprint can't be empty"

// The systems that a package can be built on, which are compared byte for byte. An empty list is
// refused, since nobody could ever build that package.
pub type Systems = List<Text> where not it.is_empty(), "a list of systems can't be empty"

// What a build runs in. The values are only compared and handed back, so any format will do.
pub data Environment {
  // All that a builder can't change on request, such as its OS, processor and toolchain.
  system: Text,
  // The folder that the build runs in.
  path: Text,
  locale: Text,
  // The date that the build sees.
  date: Text,
}

// A volunteer's machine, and the environment that it builds in.
pub data Builder { id: Name, owner: Name, environment: Environment }

// Whether these are one builder on one system, whatever their paths, locales and dates.
pub fn Builder.is_same_machine(self, other: Builder) -> Bool {
  @id == other.id and @environment.system == other.environment.system
}

// One owner's builders on one system.
pub data Fleet { owner: Name, system: Text }

pub fn Builder.fleet(self) -> Fleet { Fleet { owner: @owner, system: @environment.system } }

// Which of a builder's path, locale and date it can't set on request.
pub data Fixed { path: Bool = false, locale: Bool = false, date: Bool = false }

pub fn Fixed.has_any(self) -> Bool { @path or @locale or @date }

// The builder with these values for its path, locale and date, wherever it can set them.
pub fn Builder.nearest(self, wanted: Environment, fixed: Fixed) -> Builder {
  environment = Environment {
    system: @environment.system,
    path: if fixed.path { @environment.path } else { wanted.path },
    locale: if fixed.locale { @environment.locale } else { wanted.locale },
    date: if fixed.date { @environment.date } else { wanted.date },
  }

  Builder { id: @id, owner: @owner, environment }
}

// A builder as the coordinator offered it. Its number is how many were first offered before it.
pub data Offer { builder: Builder, fixed: Fixed, number: Size }

// Whether it's for this machine, and asks for no value that the builder can't set. Only a follow-up
// changes the path, locale or date at all.
pub spec fn Offer.can_do(self, assignment: Assignment) -> Bool {
  (own, asked) = (@builder.environment, assignment.builder.environment)
  @builder.is_same_machine(assignment.builder)
    and assignment.builder.owner == @builder.owner
    and assignment.fixed == @fixed
    and (not @fixed.path or asked.path == own.path)
    and (not @fixed.locale or asked.locale == own.locale)
    and (not @fixed.date or asked.date == own.date)
    and (assignment.purpose != :independent or assignment.builder == @builder)
}

pub spec fn are_distinct(offers: [Offer]) -> Bool {
  every i in 0..offers.size {
    every j in 0..i { offers[i].builder.id != offers[j].builder.id }
  }
}

// Why a build was ordered. All but the first are follow-ups to a mismatch, in the order they come.
pub type Purpose =
  // It's in the builder's own environment, to see whether another owner agrees.
  | independent
  // It has the path, locale and date of the package's first build, wherever its builder can set
  // them.
  | baseline
  // It has every circumstance of an earlier build, to see whether the result changes by itself.
  | repeat
  // Only the path differs from an earlier build on the same machine.
  | vary_path
  // Only the locale does.
  | vary_locale
  // Only the date does.
  | vary_date

// An order to build a package once. The builder has to use exactly `builder.environment`, since
// that's what is recorded with the result.
pub data Assignment {
  id: Size,
  package: Name,
  purpose: Purpose,
  builder: Builder,
  // What the builder had fixed when it was given this.
  fixed: Fixed,
}

pub spec fn have_distinct_builders(assignments: [Assignment]) -> Bool {
  every i in 0..assignments.size {
    every j in 0..i { assignments[i].builder.id != assignments[j].builder.id }
  }
}

// A finished build, with the id of its assignment and the environment that it ran in.
pub data Build { assignment: Size, purpose: Purpose, builder: Builder, fingerprint: Fingerprint }

// Two builds of one package whose fingerprints differ.
pub data Pair { first: Build, second: Build }
