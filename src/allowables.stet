// Checks each material's highest stress against what the designer allows it.
import ./cuts
import ./measures { Severity }
import ./mesh { NodeNumber }
import ./model { Model, Point }

pub type Allowed = F64 where it.is_finite() and it > 0.0

// A material's limit, written as 3=700.
pub data Allowable { material: u32, stress: Allowed }

pub Allowable is Shown {
  fn text(self) -> Text { "{@material}={@stress}" }
}

pub Allowable is FromText {
  misfit = "must be MATERIAL=STRESS, with a stress above 0, as in 3=700"

  fn read(text: Str) -> Allowable? {
    (number, stress) = text.cut('=')
    Allowable {
      material: try u32.of(try number.to_u64()),
      stress: try Allowed.of(try (try stress).to_float()),
    }
  }
}

pub table Verdict | word: Str {
  passed          | "PASS"
  failed          | "FAIL"
  incomplete      | "INCOMPLETE"
}

// `highest` is of the material's points that have a value, and is none if none of them has.
pub data Judgment {
  allowable: Allowable,
  highest: Severity?,
  verdict: Verdict,
  needs_cut_warning: Bool,  // It doesn't fail here, but it may beyond a cut.
}

// The model has no point of this material.
pub data UnknownMaterial { material: u32 }

// What one material's points come to.
data Survey {
  highest: Severity? = none,
  highest_on_cut: Severity? = none,
  has_missing: Bool = false,
}

// `severities` has an entry for each point, which is none if the point has no value.
pub fn judge(model: Model, severities: [Severity?], allowables: [Allowable]) -> List<Judgment> {
  require severities.size == model.points.size

  spec points = model.points
  claim fails == allowables.any(allowable => not has_material(points, allowable.material))
  claim if fails UnknownMaterial { material } { not has_material(points, material) }

  // There's one judgment for each allowable, in the order given.
  claim if succeeds {
    result.size == allowables.size
      and every at, judgment in result { identical(judgment.allowable, allowables[at]) }
  }

  claim if succeeds {
    every judgment in result {
      material = judgment.allowable.material
      is_highest(judgment.highest, points, severities, point => point.group.material == material)
    }
  }

  // A material fails exactly if one of its points is above what's allowed.
  claim if succeeds {
    every judgment in result {
      (judgment.verdict == :failed) == any row, point in points {
        point.group.material == judgment.allowable.material
          and severities[row] is some(severity)
          and severity > judgment.allowable.stress
      }
    }
  }

  // It passes exactly if all of its points are known to be safe.
  claim if succeeds {
    every judgment in result {
      (judgment.verdict == :passed) == every row, point in points {
        if point.group.material == judgment.allowable.material {
          severities[row] is some(severity) and severity <= judgment.allowable.stress
        }
      }
    }
  }

  // One that doesn't fail gets the warning exactly if it's stressed, and is highest on a cut face.
  claim if succeeds {
    every judgment in result {
      judgment.needs_cut_warning
        == (judgment.verdict != :failed
          and judgment.highest is some(highest)
          and highest > 0.0
          and any row, point in points {
            point.group.material == judgment.allowable.material
              and severities[row] == some(highest)
              and cuts.is_on_cut(model, row)
          })
    }
  }

  if allowables.is_empty() { return [] }

  surveys = survey_materials(model.points, severities, cuts.cut_nodes(model))
  allowables.map(allowable => {
    material = allowable.material
    survey = surveys.get(material) else fail UnknownMaterial { material }
    verdict = survey.verdict(allowable.stress)
    needs_cut_warning = verdict != :failed and survey.is_highest_on_cut()
    Judgment { allowable, highest: survey.highest, verdict, needs_cut_warning }
  })
}

fn survey_materials(
  points: [Point],
  severities: [Severity?],
  on_cuts: Set<NodeNumber>,
) -> Map<u32, Survey> {
  require severities.size == points.size

  claim are_surveys_of(result, points, severities, on_cuts)

  var surveys = Map<u32, Survey>()
  for row, point in points {
    invariant are_surveys_of(surveys, points[..row], severities, on_cuts)

    is_on_cut = on_cuts.has(point.node.number)
    surveys.get_or_insert(point.group.material, Survey {}).add(severities[row], is_on_cut)
  }

  surveys
}

fn Survey.add(edit self, severity: Severity?, is_on_cut: Bool) {
  match severity {
    some(known) => {
      @highest = max(@highest else known, known)
      if is_on_cut { @highest_on_cut = max(@highest_on_cut else known, known) }
    }
    none => @has_missing = true
  }
}

// A point with no value could be at any stress. It can't undo a failure, but it rules out a pass.
fn Survey.verdict(self, allowed: Allowed) -> Verdict {
  if @highest is some(highest) and highest > allowed { return :failed }
  if @has_missing { :incomplete } else { :passed }
}

// A material with no stress is at its highest everywhere, which says nothing about a cut.
fn Survey.is_highest_on_cut(self) -> Bool {
  @highest_on_cut is some(severity) and severity > 0.0 and @highest == severity
}

spec fn are_surveys_of(
  surveys: Map<u32, Survey>,
  points: [Point],
  severities: [Severity?],
  on_cuts: Set<NodeNumber>,
) -> Bool {
  points.all(point => surveys.has(point.group.material)) and every material, survey in surveys {
    has_material(points, material)
      and is_highest(survey.highest, points, severities, point => point.group.material == material)
      and is_highest(survey.highest_on_cut, points, severities, point => {
        point.group.material == material and on_cuts.has(point.node.number)
      })
      and survey.has_missing == any row, point in points {
        point.group.material == material and severities.get(row) is some(none)
      }
  }
}

spec fn has_material(points: [Point], material: u32) -> Bool {
  points.any(point => point.group.material == material)
}

// It's the highest severity among the points that count, and is none if none of them has a value.
spec fn is_highest(
  highest: Severity?,
  points: [Point],
  severities: [Severity?],
  counts: fn(Point) -> Bool,
) -> Bool {
  (every row, point in points {
    if counts(point) and severities.get(row) is some(some(severity)) {
      highest is some(top) and severity <= top
    }
  })
    and (highest is none
      or any row, point in points { counts(point) and severities.get(row) == some(highest) })
}
