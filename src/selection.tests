import ./groups { Groups }
import ./samples { pipe_conditions }

test "the least uncertain of the valid correlations wins" {
  (library, conditions) = (samples.library(), pipe_conditions(20_000.0))
  expect valid_fits(library, conditions).map(fit => fit.name)
    == ["dittus-boelter-heating", "gnielinski"]
  expect best_valid(library, conditions)?.name == "gnielinski"
  expect rejections(library, conditions).map(rejection => rejection.correlation) == [
    "dittus-boelter-cooling", "hausen", "pipe-laminar-flux", "plate-laminar", "plate-laminar-flux",
    "plate-mixed", "sieder-tate",
  ]
}

test "a tie goes to the first name, whichever was added first" {
  var library = Library()
  for name in ["b", "a", "c"] { library[name] = samples.correlation("gnielinski") }
  expect best_valid(library, pipe_conditions(20_000.0))?.name == "a"
}

test "between laminar and turbulent flow none is valid, and the nearer is found" {
  (reynolds, nearest) = each((2_400.0, "hausen"), (2_900.0, "gnielinski"))
  (library, groups) =
    (samples.library(), Groups { ..pipe_conditions(reynolds).groups, graetz: 50.0 })
  conditions = Conditions { ..pipe_conditions(reynolds), groups }
  expect best_valid(library, conditions) is none
  expect rejections(library, conditions).size == library.size
  expect nearest_miss(library, conditions)?.name == nearest
}

test "the wrong shape or direction is no near miss" {
  library = samples.library(["plate-laminar", "dittus-boelter-cooling"])
  expect nearest_miss(library, pipe_conditions(20_000.0)) is none
}
