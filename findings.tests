import ./builds { Environment }
import ./samples { built, usual }

const moved = Environment { ..usual, path: "/srv" }
const swedish = Environment { ..usual, locale: "sv_SE" }
const later = Environment { ..usual, date: "2028-01-01" }
const upgraded = Environment { ..usual, system: "linux 7" }

// The first two builds have to differ.
fn finding_for(builds: [Build]) -> Finding {
  explain(builds, Pair { first: builds[0], second: builds[1] })
}

test "the one circumstance that differs is the suspect" {
  (second, circumstance) = each(
    (built("ann-1", "y", moved), Circumstance.path),
    (built("ann-1", "y", swedish), Circumstance.locale),
    (built("ann-1", "y", later), Circumstance.date),
    (built("ann-1", "y", upgraded), Circumstance.machine),
    (built("ann-2", "y"), Circumstance.machine),
  )
  first = built("ann-1", "x")
  evidence = Pair { first, second }
  expect finding_for([first, second]) == :suspects([Suspect { circumstance, evidence }])
}

test "nothing is a suspect while two circumstances differ" {
  second = each(
    built("bo", "y", moved),
    built("ann", "y", Environment { ..moved, locale: "sv_SE" }),
    built("ann", "y", Environment { ..later, system: "linux 7" }),
  )
  expect finding_for([built("ann", "x"), second]) is :unexplained(_)
}

test "a circumstance that made no difference isn't a suspect" {
  builds = [
    built("ann", "x"),
    built("ann", "y", later),
    built("ann", "x", swedish),
    built("ann", "z", moved),
  ]
  :suspects(suspects) = finding_for(builds) else panic("there are two suspects")
  expect suspects.map(suspect => suspect.circumstance) == [:path, :date]
}

test "a build that doesn't repeat clears every suspect" {
  builds = [built("ann", "x"), built("ann", "y", moved), built("ann", "z")]
  expect finding_for(builds) == :unrepeatable(Pair { first: builds[0], second: builds[2] })
}
