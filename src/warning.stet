// What a report may warn of, in the order that it's printed. A warning changes no figure.

pub table Warning | message: Str {
  // The longest fish that's known to be in the pen is too rarely seen whole to be corrected for.
  view_too_small  | "the longest fish hardly ever fit in view, so these figures may be low"
  unsteady_marks  | "the marks are too unsteady at this distance, so these figures may be high"
  off_line        | "the latest survey is off the line, so if the pen was graded, drop the surveys before that"
}
