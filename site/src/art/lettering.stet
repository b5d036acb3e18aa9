// The printmaker's capitals and figures, which the player can use too.
import shading { Vec2, vec2 }
import ./sketch { Sketch }

const letter_width: F32 = 4
const letter_height: F32 = 6
const letter_pitch: F32 = 6.3

// Each pair of digits is a corner's x, from 0 to 4, and y, from 0 to 6. A space lifts the pen.
table strokes_of(letter: u8) -> Str {
  'A'  => "062046 1434"
  'B'  => "06003041423303 3344453606"
  'C'  => "4130100105163645"
  'D'  => "00304145360600"
  'E'  => "40000646 0333"
  'F'  => "400006 0333"
  'G'  => "41301001051636454323"
  'H'  => "0006 4046 0343"
  'I'  => "1030 2026 1636"
  'J'  => "204045361605"
  'K'  => "0006 4004 2346"
  'L'  => "000646"
  'M'  => "0600244046"
  'N'  => "06004640"
  'O'  => "103041453616050110"
  'P'  => "06003041423303"
  'Q'  => "103041442616050110 2446"
  'R'  => "06003041423303 2346"
  'S'  => "413010010213334445361605"
  'T'  => "0040 2026"
  'U'  => "000516364540"
  'V'  => "002640"
  'W'  => "0016223640"
  'X'  => "0046 4006"
  'Y'  => "002340 2326"
  'Z'  => "00400646"
  '0'  => "103042443616040210"
  '1'  => "112026 1636"
  '2'  => "01103041420646"
  '3'  => "01103041423323 334445361605"
  '4'  => "36300444"
  '5'  => "400002324345361605"
  '6'  => "30100105163645443303"
  '7'  => "004016"
  '8'  => "13020110304142331304051636454433"
  '9'  => "16364541301001021343"
  '.'  => "2626"
  '-'  => "1333"
  ' '  => " "
  else => ""
}

pub fn can_write(text: Str) -> Bool { text.bytes.all(letter => not strokes_of(letter).is_empty()) }

const most_letters = 16

pub type Wording = Text where it.size <= most_letters and can_write(it)

// It's none if what was typed is refused.
pub fn wording_of(typed: Str) -> Wording? { Wording.of(typed.upper_ascii()) }

// Why it's refused, if it is.
pub fn refusal_of(typed: Str) -> Text? {
  for letter in typed.chars {
    if wording_of("{letter}") is none {
      return "There's no “{letter}”. Use A to Z, 0 to 9, space, period and hyphen."
    }
  }

  if typed.size <= most_letters { return none }
  "That's {typed.size} characters, and the most is {most_letters}."
}

pub fn width_of(text: Str, height: F32) -> F32 {
  (F32(text.size - 1) * letter_pitch + letter_width) * height / letter_height
}

pub fn write(edit sketch: Sketch, text: Str, top_left: Vec2, height: F32, radius: F32) {
  require can_write(text)

  for index, letter in text.bytes {
    for stroke in strokes_of(letter).split(' ') {
      corners = stroke.bytes.chunks(2).map(digits => {
        on_grid = vec2(F32(digits[0] - '0') + F32(index) * letter_pitch, F32(digits[1] - '0'))
        corner = top_left + on_grid * (height / letter_height)
        (corner.x, corner.y)
      })

      sketch.line(radius, corners)
    }
  }
}
