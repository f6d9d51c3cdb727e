// The drawing of a pair of rabbits, nose to nose, standing on the origin.
import math { pi }

import ./breed { Breed }

// This uses the Drawings, which have to be somewhere in the picture.
pub view Rabbits(breed: Breed, age: Int) {
  <use href="#pair-{breed.name}"/>
  if breed.stage_at(age) == :retired { <use class="retired" href="#hats"/> }
}

// A pair's size, as a share of a grown one's.
pub fn growth(breed: Breed, age: Int) -> F64 {
  if age >= breed.first_litter { 1.0 } else { 0.62 + 0.38 * F64(age) / F64(breed.first_litter) }
}

pub view Drawings(breeds: [Breed]) {
  <defs>
    for breed in breeds { <PairDrawing breed={breed}/> }
    // Retired rabbits wear straw hats.
    <path id="hats" class="hats" d={both(hat)}/>
  </defs>
}

// A meadow can hold over a thousand pairs, so each color is a single path for both rabbits.
view PairDrawing(breed: Breed) {
  <g id="pair-{breed.name}">
    <ellipse class="shadow" cy="-0.5" rx="30" ry="3.5"/>
    <path class="fur" d={both(body + ears(breed) + fluff(breed))}/>
    <path class="markings" class.dark={breed == :harlequin} d={both(markings(breed))}/>
    // A lop's ear hangs in front of its body, so it needs an outline of its own.
    if breed == :lop { <path class="fur" d={both(ears(breed))}/> }
    <path class="white" d={both(tail)}/>
    <path class="pink" d={both(nose + inner_ear(breed))}/>
    <path class="eye" d={both(eye)}/>
  </g>
}

// An ellipse that's part of the left rabbit. Its tilt is in degrees.
type Oval { x: F64, y: F64, length: F64, breadth: F64, tilt: F64 }

fn oval(x: F64, y: F64, length: F64, breadth: F64, tilt: F64 = 0.0) -> Oval {
  Oval { x, y, length, breadth, tilt }
}

const body: List<Oval> = [
  oval(-17.5, -9.0, 10.0, 8.6, tilt: -20.0),
  oval(-8.6, -17.5, 7.2, 6.2, tilt: 15.0),
  oval(-16.5, -2.0, 6.5, 2.0),
  oval(-9.5, -5.0, 5.0, 2.2, tilt: 80.0),
]

const tail: List<Oval> = [oval(-27.0, -5.5, 3.6, 3.6)]
const nose: List<Oval> = [oval(-2.0, -16.2, 1.2, 1.0), oval(-8.5, -14.8, 1.9, 1.2)]
const eye: List<Oval> = [oval(-6.6, -18.8, 1.1, 1.35)]
const hat: List<Oval> = [oval(-9.0, -24.5, 5.0, 4.2), oval(-9.0, -22.8, 9.0, 1.7)]

fn ears(breed: Breed) -> List<Oval> {
  match breed {
    :lop => [oval(-15.0, -16.0, 8.6, 3.2, tilt: -70.0)]
    :quicksilver => [
      oval(-19.0, -26.0, 9.5, 2.7, tilt: 28.0),
      oval(-15.0, -29.5, 9.5, 2.5, tilt: 55.0),
    ]
    else => [oval(-14.0, -28.5, 8.2, 3.0, tilt: 68.0), oval(-8.0, -29.5, 8.0, 2.7, tilt: 94.0)]
  }
}

fn inner_ear(breed: Breed) -> List<Oval> {
  ear = ears(breed)[0]
  [Oval { ..ear, length: ear.length * 0.68, breadth: ear.breadth * 0.45 }]
}

fn fluff(breed: Breed) -> List<Oval> {
  if breed != :angora { return [] }
  [oval(-24.0, -13.5, 4.5, 4.5), oval(-18.5, -17.0, 4.5, 4.5), oval(-8.0, -9.5, 4.5, 4.5)]
}

fn markings(breed: Breed) -> List<Oval> {
  match breed {
    :dandy => [oval(-11.5, -7.0, 6.2, 3.6, tilt: 75.0), oval(-4.2, -15.6, 2.8, 2.8)]
    :harlequin => [
      oval(-20.5, -10.5, 6.0, 4.6, tilt: -45.0),
      oval(-8.0, -30.5, 7.0, 2.5, tilt: 94.0),
    ]
    else => [oval(-4.6, -14.8, 3.0, 2.2)]
  }
}

// A path of the ovals and their mirror images.
fn both(ovals: [Oval]) -> Text {
  ovals.map(left => outline(left) + outline(Oval { ..left, x: -left.x, tilt: -left.tilt })).join("")
}

fn outline(shape: Oval) -> Text {
  angle = shape.tilt * pi / 180.0
  (dx, dy) = (shape.length * angle.cos(), shape.length * angle.sin())
  one_end = "{(shape.x - dx).to_fixed(3)} {(shape.y - dy).to_fixed(3)}"
  other_end = "{(shape.x + dx).to_fixed(3)} {(shape.y + dy).to_fixed(3)}"
  arc = "A{shape.length} {shape.breadth} {shape.tilt} 0 1"
  "M{one_end}{arc} {other_end}{arc} {one_end}Z"
}
