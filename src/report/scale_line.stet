// Words the line that --scale adds.

import ../scale
import ../slider
import ../truck { Length, Limits, Loads }
import ./phrases { load_list }

// Returns the line that shows these loads as a truck scale would, and warns of any that it puts on
// the wrong side of a limit.
pub fn text(loads: Loads, limits: Limits) -> Text {
  claim result.bytes == text_spec(loads, limits)

  shown = scale.reading(loads)
  warning = limit_warning(shown, loads, limits)
  "  On the scale: {load_list(shown)}, gross {shown.gross_lb().with_commas()}{warning}\n"
}

pub spec fn text_spec(loads: Loads, limits: Limits) -> [u8] {
  opaque
  shown = scale.reading(loads)
  "  On the scale: steer ".bytes
    + decimal_with_commas(shown.steer_lb)
    + ", drive "
    + decimal_with_commas(shown.drive_lb)
    + ", trailer "
    + decimal_with_commas(shown.trailer_lb)
    + ", gross "
    + decimal_with_commas(scale.nearest_step(loads.steer_lb + loads.drive_lb + loads.trailer_lb))
    + limit_warning_spec(shown, loads, limits)
    + "\n"
}

fn limit_warning(shown: Loads, loads: Loads, limits: Limits) -> Text {
  claim result.bytes == limit_warning_spec(shown, loads, limits)

  var across = List<Str>()
  for (label, weight, actual, limit) in [
    ("steer", shown.steer_lb, loads.steer_lb, limits.steer_lb),
    ("drive", shown.drive_lb, loads.drive_lb, limits.drive_lb),
    ("trailer", shown.trailer_lb, loads.trailer_lb, limits.trailer_lb),
    ("gross", shown.gross_lb(), loads.gross_lb(), limits.gross_lb),
  ] {
    if truck.crosses_limit(weight, actual, limit) { across.push(label) }
  }

  if across.is_empty() { "" } else { " (on the wrong side of the limit: {across.join(", ")})" }
}

// It names each weight that passes its limit on the scale or in the key, but not in both.
spec fn limit_warning_spec(shown: Loads, loads: Loads, limits: Limits) -> [u8] {
  opaque
  names = name_if_across("steer", shown.steer_lb, loads.steer_lb, limits.steer_lb)
    + name_if_across("drive", shown.drive_lb, loads.drive_lb, limits.drive_lb)
    + name_if_across("trailer", shown.trailer_lb, loads.trailer_lb, limits.trailer_lb)
    + name_if_across("gross", shown.gross_lb(), loads.gross_lb(), limits.gross_lb)
  if names.is_empty() { return [] }
  " (on the wrong side of the limit: ".bytes + names.join(", ") + ")"
}

spec fn name_if_across(name: [u8], shown: Int, actual: Int, limit: Int?) -> [[u8]] {
  if slider.is_at_most(shown, limit) == slider.is_at_most(actual, limit) { [] } else { [name] }
}

// Unless the line has a warning, a trainee who checks the ticket against the limits agrees with the
// key.
pub proof fn no_ticket_misleads_silently(loads: Loads, limits: Limits, span_in: Length) {
  claim if limit_warning_spec(scale.reading(loads), loads, limits).is_empty() {
    slider.is_within(limits, scale.reading(loads), span_in)
      == slider.is_within(limits, loads, span_in)
  }
}
