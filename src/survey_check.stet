// Decides whether a survey that has been read can be packed. `import` asks too, before it prints
// one.
import ./layout
import ./soundness { has_all_its_corners, is_on_boundary }
import ./survey { Survey }

// Returns none unless the plan's own layout isn't sound, or a monument that no parcel lists has no
// place of its own.
pub fn reason_to_refuse(survey: Survey) -> layout.Fault? {
  claim (result is not none)
    == (layout.find_fault(survey.plan) is not none or find_touched_monument(survey) is not none)

  layout.find_fault(survey.plan) else find_touched_monument(survey)
}

fn find_touched_monument(survey: Survey) -> layout.Fault? {
  claim if result is none and has_all_its_corners(survey.plan) {
    every monument in survey.unused_monuments { not is_on_boundary(survey.plan, monument.at) }
  }

  _ = layout.locate(survey.plan, survey.unused_monuments) catch fault { return fault }
  none
}
