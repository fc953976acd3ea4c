// What has been picked out, in the plot or in a table. Each holds an index in the analysis.
pub type Selection = nothing | dot(Size) | block(Size)

// Picking a thing again lets go of it.
pub fn Selection.toggle(edit self, picked: Selection) {
  self = if self == picked { :nothing } else { picked }
}
