# Notes

## Open questions
- **How far apart is "widely separated"?** We take more than 5% of the bar's length, and the caller
  can change that.
- **Is one wide band of a stepped bar ambiguous?** Its color does occur at widely separated places,
  so it's marked ambiguous and gets a range, not a value. It's still painted in one shade, on the
  bar as in the chart, because hatching it would wipe out every filled contour plot.
- **Should the blended edge between two cells be repainted?** The spec lists it with text and grid
  lines, so it stays as it was, and a scaled screenshot keeps thin seams in its old colors.

## Rules that must always hold
1. A color that's at widely separated places on the bar is marked ambiguous, and I'm never given a
   single value for it.
2. Text, and every other pixel that's judged not to be data, stays byte for byte as it was.
3. A higher value is never painted darker than a lower one.
4. The value that I'm given for a pixel is the one that the bar shows for its color.
5. The bar is repainted as the chart is, so it still works as the chart's legend.
6. A call that's refused changes neither my picture nor my grid.
