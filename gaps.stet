// What a builder can't show about a mismatch, because of what it has fixed.

import ./builds { Build, Builder, Fixed, Offer, Pair }
import ./findings { Circumstance }

// The fixed circumstances that keep a builder's series from reaching both builds of a mismatch.
pub data Gaps { path: Bool, locale: Bool, date: Bool }

pub fn Gaps.new(builder: Builder, fixed: Fixed, mismatch: Pair) -> Gaps {
  own = builder.environment
  first = mismatch.first.builder.environment
  second = mismatch.second.builder.environment
  Gaps {
    path: fixed.path and not (own.path == first.path and own.path == second.path),
    locale: fixed.locale and not (own.locale == first.locale and own.locale == second.locale),
    date: fixed.date and not (own.date == first.date and own.date == second.date),
  }
}

pub fn Gaps.count(self) -> Int { [@path, @locale, @date].count(is_gap => is_gap) }

pub fn Gaps.has(self, circumstance: Circumstance) -> Bool {
  match circumstance {
    :machine => false
    :path => @path
    :locale => @locale
    :date => @date
  }
}

pub fn Gaps.has_all(self, other: Gaps) -> Bool {
  (@path or not other.path) and (@locale or not other.locale) and (@date or not other.date)
}

// A kind of builder. It's all that a builder's gaps in one package depend on.
pub data Kind { fixed: Fixed, differing: Differing }

// Which of a builder's fixed values differ from those of the package's first build.
pub data Differing { path: Bool, locale: Bool, date: Bool }

pub const kinds: List<Kind> = every_kind()

fn every_kind() -> List<Kind> {
  // Each circumstance can be set, is fixed at the first build's value, or is fixed at another.
  states = [(false, false), (true, false), (true, true)]
  var all = List<Kind>()
  for path in states {
    for locale in states {
      for date in states {
        all.push(Kind {
          fixed: Fixed { path: path.0, locale: locale.0, date: date.0 },
          differing: Differing { path: path.1, locale: locale.1, date: date.1 },
        })
      }
    }
  }

  all
}

// Whether the builder has this much fixed, and differs from the first build in this much or more.
pub spec fn Kind.includes(self, offer: Offer, first: Build) -> Bool {
  (x, y) = (offer.builder.environment, first.builder.environment)
  @fixed == offer.fixed
    and not (@differing.path and x.path == y.path)
    and not (@differing.locale and x.locale == y.locale)
    and not (@differing.date and x.date == y.date)
}

// The gaps that every builder of this kind has.
pub fn Kind.gaps(self, mismatch: Pair) -> Gaps {
  first = mismatch.first.builder.environment
  second = mismatch.second.builder.environment
  Gaps {
    path: @fixed.path and (@differing.path or first.path != second.path),
    locale: @fixed.locale and (@differing.locale or first.locale != second.locale),
    date: @fixed.date and (@differing.date or first.date != second.date),
  }
}
