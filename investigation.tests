import ./samples { builder, built, elsewhere, usual }

// Has a builder follow the chain to its end, with "x" as every result, and returns the steps.
fn walk(edit history: History, walker: Builder) -> List<Step> {
  mismatch = open_investigations(history)[0].mismatch
  var steps = List<Step>()
  while Tally(history).next_step(mismatch, walker, Fixed {}, history.builds.size) is some(step) {
    history.builds.push(Build {
      assignment: history.builds.size,
      purpose: step.purpose,
      builder: step.builder,
      fingerprint: ['x'],
    })

    steps.push(step)
  }

  steps
}

test "the first builder repeats its build, and then takes on the other's values one at a time" {
  var history = History { builds: [built("ann", "x"), built("bo", "y", elsewhere)] }
  expect walk(edit history, builder("ann")).map(step => (step.purpose, step.builder.environment))
    == [
      (:repeat, usual),
      (:vary_path, Environment { ..usual, path: "/b" }),
      (:vary_locale, Environment { ..usual, path: "/b", locale: "sv_SE" }),
      (:vary_date, elsewhere),
    ]
  expect not is_investigating(history)
}

test "another machine starts with a baseline, and values that are already the same are skipped" {
  var history = History {
    builds: [built("ann", "x"), built("bo", "y", Environment { ..usual, date: "2028" })],
  }

  steps = walk(edit history, builder("cy", Environment { ..elsewhere, system: "bsd" }))
  expect steps.map(step => step.purpose) == [:baseline, :repeat, :vary_date]
  expect steps[0].builder.environment == Environment { ..usual, system: "bsd" }
}

test "each fingerprint is investigated once" {
  var history = History {
    builds: [
      built("ann", "x"),
      built("bo", "y", Environment { ..usual, path: "/bo" }),
      built("cy", "y", Environment { ..usual, path: "/cy" }),
      built("di", "z", Environment { ..usual, locale: "sv_SE" }),
    ],
  }

  expect walk(edit history, builder("ann")).map(step => step.purpose) == [:repeat, :vary_path]
  expect walk(edit history, builder("ann")).map(step => step.purpose) == [:vary_locale]
  expect not is_investigating(history)
}

test "a new fingerprint from a follow-up isn't investigated" {
  var history = History {
    builds: [built("ann", "x"), built("bo", "y", Environment { ..usual, path: "/" })],
  }

  _ = walk(edit history, builder("ann"))
  history.builds.push(Build { ..built("cy", "z", elsewhere), purpose: :vary_date })
  expect not is_investigating(history)
}

test "there's nothing to investigate if builds agree, or don't repeat" {
  expect not is_investigating(History {})
  expect not is_investigating(History { builds: [built("ann", "x"), built("bo", "x", elsewhere)] })
  expect not is_investigating(History {
    builds: [built("ann", "x"), built("bo", "y", elsewhere), built("ann", "z")],
  })
}
