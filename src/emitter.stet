// The five kinds of emitter that every lamp has.
import ./color { Color }

pub table Emitter | color: Color {
  red             | Color { x: 7006, y: 2993 }
  green           | Color { x: 1700, y: 7000 }
  blue            | Color { x: 1355, y: 399 }
  warm_white      | Color { x: 4599, y: 4106 }
  cool_white      | Color { x: 3135, y: 3237 }
}
