// The lemma that each path down the tree meets a risk set.

part of risk_sets

pub proof fn paths_are_risk_sets(tree: RiskSets, above: [Size], id: Size, span: Span) {
  require is_listed_correctly(tree, id, span, copies(above, id))

  claim every set in sets_of(tree, above) { is_met_correctly(set.0, set.1, id, span) }

  if tree.below is :halves(early, late) {
    paths_are_risk_sets(early, above + tree.survivors, id, span)
    paths_are_risk_sets(late, above + tree.survivors, id, span)
  }
}
