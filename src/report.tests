test describe {
  :bank      => "reaches the bank"
  :aground   => "runs aground"
  :off_chart => "outside the charted water"
  :bunched   => "loses its spread"
  :folded    => "folds back on itself"
}
