// Which margin applies to what, and whether a distance keeps it.

part of harbor

// A margin has to be kept by a millimeter, which is far more than rounding can add to a distance.
// This also means that hulls that touch don't keep a margin of 0.
const rounding_allowance = 0.001

// What has to be kept from all that's in the scope.
fn Settings.margin_for(self, scope: Scope) -> F64 {
  edge_margin = @edge_margin else @margin
  match scope {
    :vessels | :fresh_vessels => @margin
    :edges => edge_margin
    :everything | :fresh_vessels_and_edges => min(@margin, edge_margin)
  }
}

fn Settings.widest_margin(self) -> F64 { max(@margin, @margin_for(:edges)) }

// The kind of hazard that has the wider margin, unless they're equal.
fn Settings.wider_scope(self) -> Scope? {
  edge_margin = @margin_for(:edges)
  if edge_margin == @margin { return none }
  if edge_margin > @margin { :edges } else { :vessels }
}

fn Settings.is_too_near(self, pass: Clearance) -> Bool {
  not keeps_margin(
    pass.distance,
    @margin_for(if pass.hazard is :edge(_) { :edges } else { :vessels }),
  )
}

fn keeps_margin(distance: F64, margin: F64) -> Bool { distance >= least_gap_for(margin) }

fn least_gap_for(margin: F64) -> F64 {
  claim if 0.0 <= margin <= 1e8 { margin < result <= margin + 0.0011 }

  margin + rounding_allowance
}

// A distance counts as keeping the margin only if it's above it, and always if it's 1.1 mm above.
spec fn is_verdict(is_kept: Bool, distance: F64, margin: F64) -> Bool {
  if is_kept { distance > margin } else { not (distance >= margin + 0.0011) }
}

proof fn gaps_ascend(narrow: F64, wide: F64) {
  claim if 0.0 <= narrow <= wide <= 1e8 { least_gap_for(narrow) <= least_gap_for(wide) }
}
