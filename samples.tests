// Values that the tests share.

import ./builds { Build, Builder, Environment }

pub const usual = Environment { system: "linux", path: "/a", locale: "C", date: "mon" }
pub const elsewhere = Environment { ..usual, path: "/b", locale: "sv_SE", date: "tue" }

// A builder's owner is its id without the number, so "ann-1" and "ann-2" are both Ann's.
pub fn builder(id: Str, environment: Environment = usual) -> Builder {
  Builder { id, owner: id.cut('-').0, environment }
}

pub fn built(id: Str, fingerprint: Str, environment: Environment = usual) -> Build {
  Build {
    assignment: 0,
    purpose: :independent,
    builder: builder(id, environment),
    fingerprint: copy fingerprint.bytes,
  }
}
