// Sorts the correlations into valid and rejected, and picks one.
import json { Json }
import ./correlation { Correlation }
import ./validity { Conditions, Nusselt, Unmet }

// The correlations, by name.
pub type Library = Map<Text, Correlation>

// A correlation, with the Nusselt number that it gives.
pub data Fit { name: Text, nusselt: Nusselt }

pub data Rejection is Json { correlation: Text, failed: Unmet, explanation: Text }

// Whether the library's correlation of this name is valid, and gives this Nusselt number.
pub spec fn validly_gives(
  library: Library,
  conditions: Conditions,
  name: Text,
  nusselt: F64,
) -> Bool {
  library.get(name) is some(correlation)
    and validity.is_valid(correlation, conditions)
    and correlation.nusselt.value(conditions.groups) == nusselt
}

// Whether just the invalid correlations are listed, each with a condition that it really fails
// and the explanation of that condition.
pub spec fn lists_rejections(
  library: Library,
  conditions: Conditions,
  listed: [Rejection],
) -> Bool {
  (every rejection in listed {
    library.get(rejection.correlation) is some(correlation)
      and not validity.is_valid(correlation, conditions)
      and validity.really_fails(correlation, conditions, rejection.failed)
      and rejection.explanation == rejection.failed.explanation()
  })
    and (every name, correlation in library {
      validity.is_valid(correlation, conditions)
        or any rejection in listed { rejection.correlation == name }
    })
}

pub fn valid_fits(library: Library, conditions: Conditions) -> List<Fit> {
  claim every fit in result { validly_gives(library, conditions, fit.name, fit.nusselt) }
  claim every name, correlation in library {
    if validity.is_valid(correlation, conditions) {
      any fit in result { fit.name == name }
    }
  }

  var fits = List<Fit>()
  for name, correlation in library {
    if validity.judge(correlation, conditions) is :valid(nusselt) {
      fits.push(Fit { name, nusselt })
    }
  }

  fits
}

pub fn rejections(library: Library, conditions: Conditions) -> List<Rejection> {
  claim lists_rejections(library, conditions, result)

  var rejected = List<Rejection>()
  for name, correlation in library {
    if validity.judge(correlation, conditions) is :rejected(failed) {
      rejected.push(Rejection { correlation: name, failed, explanation: failed.explanation() })
    }
  }

  rejected
}

pub spec fn none_is_valid(library: Library, conditions: Conditions) -> Bool {
  every _, correlation in library { not validity.is_valid(correlation, conditions) }
}

// Whether no valid correlation is less uncertain than this one, or ties with it and has an earlier
// name.
pub spec fn is_preferred(library: Library, conditions: Conditions, name: Text) -> Bool {
  library.get(name) is some(chosen) and every other_name, other in library {
    if validity.is_valid(other, conditions) {
      chosen.uncertainty_percent < other.uncertainty_percent
        or chosen.uncertainty_percent == other.uncertainty_percent and name <= other_name
    }
  }
}

// The valid correlation with the smallest stated uncertainty, and on a tie the first by name.
pub fn best_valid(library: Library, conditions: Conditions) -> Fit? {
  claim if result is some(fit) { validly_gives(library, conditions, fit.name, fit.nusselt) }
  claim if result is some(fit) { is_preferred(library, conditions, fit.name) }
  claim if result is none { none_is_valid(library, conditions) }

  valid_fits(library, conditions)
    .min_by(fit => (library[fit.name].uncertainty_percent, fit.name[..]))
}

// Whether the correlation of this name may stand in, and gives this Nusselt number.
pub spec fn stretches_to(
  library: Library,
  conditions: Conditions,
  name: Text,
  nusselt: F64,
) -> Bool {
  library.get(name) is some(correlation)
    and validity.can_stretch(correlation, conditions)
    and correlation.nusselt.value(conditions.groups) == nusselt
}

pub spec fn none_stretches(library: Library, conditions: Conditions) -> Bool {
  every _, correlation in library { not validity.can_stretch(correlation, conditions) }
}

// The correlation whose ranges are missed by the least, among those that nothing else rules out.
pub fn nearest_miss(library: Library, conditions: Conditions) -> Fit? {
  claim if result is some(fit) { stretches_to(library, conditions, fit.name, fit.nusselt) }
  claim if result is none { none_stretches(library, conditions) }

  misses = library.filter_map((name, correlation) => {
    (distance, nusselt) = try validity.stretch(correlation, conditions)
    (distance, Fit { name, nusselt })
  })

  misses.min_by(((distance, fit)) => (distance, fit.name[..]))?.1
}

// The correlation for a round to try, and whether it's valid. An early estimate may fall outside
// ranges that hold at the end, so until then the named one, or else the nearest, stands in.
pub fn choose(library: Library, named: Text?, conditions: Conditions) -> (Fit, Bool)? {
  if named is some(name) {
    (_, nusselt) = try validity.stretch(library[name], conditions)
    return (Fit { name, nusselt }, validity.judge(library[name], conditions) is :valid(_))
  }

  if best_valid(library, conditions) is some(best) { return (best, true) }
  (try nearest_miss(library, conditions), false)
}
