// What is recorded about builders and their builds.

// Identifies a package, a builder or an owner. Names are compared byte for byte.
pub type Name = Text where not it.is_empty(), "a name can't be empty"

// Stands for a build's output. Only equality matters. An empty one is refused, since builds that
// produced nothing would otherwise confirm each other.
pub type Fingerprint = List<u8> where not it.is_empty(), "a fingerprint can't be empty"

// The systems that a package can be built on, which are compared byte for byte. An empty list is
// refused, since nobody could ever build that package.
pub type Systems = List<Text> where not it.is_empty(), "a list of systems can't be empty"

// What a build runs in. The values are only compared and handed back, so any format will do.
pub data Environment {
  // All that a builder can't change on request, such as its OS, processor and toolchain.
  system: Text,
  // The folder that the build runs in.
  path: Text,
  locale: Text,
  // The date that the build sees.
  date: Text,
}

// A volunteer's machine, and the environment that it builds in.
pub data Builder { id: Name, owner: Name, environment: Environment }

// Whether these are one builder on one system, whatever their paths, locales and dates.
pub fn Builder.is_same_machine(self, other: Builder) -> Bool {
  @id == other.id and @environment.system == other.environment.system
}

pub spec fn are_distinct(builders: [Builder]) -> Bool {
  every i in 0..builders.size {
    every j in 0..i { builders[i].id != builders[j].id }
  }
}

// Why a build was ordered. All but the first are follow-ups to a mismatch, in the order they come.
pub type Purpose =
  // It's in the builder's own environment, to see whether another owner agrees.
  | independent
  // It has the path, locale and date of the package's first build, on another machine.
  | baseline
  // It has every circumstance of an earlier build, to see whether the result changes by itself.
  | repeat
  // Only the path differs from an earlier build on the same machine.
  | vary_path
  // Only the locale does.
  | vary_locale
  // Only the date does.
  | vary_date

// An order to build a package once. The builder has to use exactly `builder.environment`, since
// that's what is recorded with the result.
pub data Assignment { id: Size, package: Name, purpose: Purpose, builder: Builder }

pub spec fn have_distinct_builders(assignments: [Assignment]) -> Bool {
  every i in 0..assignments.size {
    every j in 0..i { assignments[i].builder.id != assignments[j].builder.id }
  }
}

// A finished build, with the id of its assignment and the environment that it ran in.
pub data Build { assignment: Size, purpose: Purpose, builder: Builder, fingerprint: Fingerprint }

// Two builds of one package whose fingerprints differ.
pub data Pair { first: Build, second: Build }
