# heatmap

Inverts a chart's color bar to recover the number behind each pixel, and repaints the chart in a
scale that doesn't depend on hue. It's a Stet library for a program in Rust to call.
