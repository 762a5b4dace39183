// A converter that crashes or is suspended, at the calls that a test chooses.
import ./converter { Converter, Direction }

pub type Mishap = suspended | crashed

// What befalls each call of Python, in turn. It's a port because the calls that crash can't edit.
pub port Mishaps {
  next() -> Mishap?
}

pub shared type Schedule { pub coming: List<Mishap?> }

pub Schedule is Mishaps {
  fn next(edit self) -> Mishap? {
    if @coming.is_empty() { none } else { @coming.remove(0) }
  }
}

// The real Python, but for those mishaps. A crash is a panic in the call, as a real one is.
pub data Unlucky {}

pub Unlucky is Converter {
  fn convert(self, direction: Direction, batch: [F64]) -> Converter.convert {
    match Mishaps.next() {
      none => Converter.convert(direction, batch)
      some(:suspended) => :timed_out
      some(:crashed) => panic("Python died")
    }
  }
}
