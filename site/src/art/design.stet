// A design for a stamp: a picture in a frame, with a word and a value below it. It's printed in
// layers, and each is drawn on the plate afresh.
import shading { vec2 }
import ../physics/pens { Nib }
import ../rules/paper { stamps_across }
import ../rules/powder { Ink }
import ./lettering
import ./sketch { Sketch }

// A layer has an ink for each stamp in the row, and settings for the electrode and the pull. One
// that `is_flooded` is drawn on a plate that has first been charged all over.
pub data Layer {
  sketch: Sketch,
  inks: [Ink; stamps_across],
  electrode: F64,
  pull: F64 = 0.58,
  is_flooded: Bool = false,
}

// A color that has to fit in among earlier ones needs this pull, or their halos would swallow it.
pub const firm_pull = 1.0

// The `key` layer has the dark lines, and is printed first.
pub data Design { word: Text, key: Layer, colors: List<Layer> }

// The picture's window reaches down to here, and has this much room on its other sides.
const window_bottom: F32 = 162
const window_margin: F32 = 8

// The layers as they're printed: cut to the window, and with the frame and the word on the first.
pub fn Design.layers(self) -> List<Layer> {
  claim result.size == 1 + @colors.size

  var layers = [@key] + @colors
  for edit layer in layers {
    if layer.is_flooded or layer.sketch.segments.any(segment => spills(segment.to)) {
      trim(edit layer.sketch)
    }
  }

  add_frame(edit layers[0].sketch, @word)
  layers
}

fn spills(nib: Nib) -> Bool {
  (low, high) = (nib.at - nib.radius, nib.at + nib.radius)
  min(low.x, low.y) < window_margin or high.x > 160 - window_margin or high.y > window_bottom
}

fn trim(edit sketch: Sketch) {
  sketch.pick_up(:light)
  sketch.line(window_margin, [(0, window_bottom), (0, 0), (160, 0), (160, window_bottom)])
  sketch.line(20, [(160, window_bottom + 20), (0, window_bottom + 20)])
}

fn add_frame(edit sketch: Sketch, word: Str) {
  sketch.pick_up(:charge)
  sketch.box(window_margin, window_margin, 160 - window_margin, window_bottom, 1.3)
  height = min(96 / lettering.width_of(word, 1), 18)
  lettering.write(edit sketch, word, vec2(10, 181 - height / 2), height, 1.6)
}

// Erases the last stamp's value and writes a new one, in volts.
pub fn value(figure: Str) -> Sketch {
  var sketch = Sketch()
  sketch.pick_up(:light)
  sketch.line(15, [(129, 181), (145, 181)])
  sketch.pick_up(:charge)
  lettering.write(edit sketch, figure, vec2(121, 170), 22, 2)
  lettering.write(edit sketch, "V", vec2(142, 180), 12, 1.3)
  sketch
}
