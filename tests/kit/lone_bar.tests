// A bar with nothing beside it, for the tests of the modules that trace one.

import /heatmap { Options, Rect }
import /src/bar_lines { without_lines }
import /src/color { Color, black, white }
import /src/geometry { BarView }
import /src/slices { slice_colors }
import ./canvas { Canvas, rect }
import ./color_maps { ColorMap }

pub const bar_area = Rect { x: 4, y: 4, width: 8, height: 60 }

pub fn framed_bar(map: ColorMap) -> Canvas {
  var canvas = Canvas(16, 68, white)
  canvas.fill(rect(3, 3, 10, 62), black)
  canvas.draw_gradient(bar_area, map)
  canvas
}

pub fn colors_of(canvas: Canvas, area: Rect) -> List<Color?> {
  slice_colors(BarView { picture: canvas.picture(), rect: area })
}

pub fn slices_of(canvas: Canvas, area: Rect) -> List<Color?> {
  without_lines(colors_of(canvas, area), Options {})
}
