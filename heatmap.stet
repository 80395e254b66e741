// Recovers the numbers behind a heat map from its color bar, and repaints it in a scale that
// doesn't depend on hue.

pub module
