// What everyone looks like. Paths for a head are drawn about its middle, and its radius is 19.
import ../rules/people { Person }

pub table Hairstyle | behind: Literal                         | in_front: Literal {
  bob               | "M-23 15V-3a23 22 0 0 1 46 0V15q-23 9-46 0z" | "M-20 2a20 22 0 1 1 40 0l-4-12h-32z"
  mop               | "M-22 13q-5-37 22-37t22 37l-6-3H-16z"   | "M-20 2q-2-24 20-24t20 24l-5-12-5 3-4-5-6 5-5-5-6 4-4-2z"
  plaits            | "M-21-2q-7 20-2 42l5 6 3-7q4-20 1-36zM21-2q7 20 2 42l-5 6-3-7q-4-20-1-36z" | "M-21 4q-2-27 21-27t21 27Q8-4 0-15-8-4-21 4z"
  tuft              | "M-2-19l-3-11 7 6 4-8 2 9 7-3-5 9z"     | "M-19 0q-2-22 19-22t19 22q-3-10-8-12-12 4-24 0-4 4-6 12z"
  curls             | "M-20 6a8 8 0 0 1-3-14 9 9 0 0 1 9-14 10 10 0 0 1 15-3 10 10 0 0 1 15 4 9 9 0 0 1 7 13 8 8 0 0 1-3 14z" | "M-19-3q0-19 19-19t19 19a6 6 0 0 1-7-8 7 7 0 0 1-12-1 7 7 0 0 1-12 1 6 6 0 0 1-7 8z"
  bunches           | "M-17-12a9 10 0 1 0-1 8zM17-12a9 10 0 1 1 1 8z" | "M-20 0q-1-22 20-22t20 22q-4-9-9-11l-3 3-3-4q-18 0-25 12z"
  parted            | ""                                      | "M-20 2q-3-25 19-25 24-1 21 25l-4-11q-14 1-24-6-6 4-8 9z"
  long              | "M-24 40q-3-20 0-42 3-22 24-22t24 22q3 22 0 42-24 8-48 0z" | "M-21 8q-3-31 21-31t21 31Q16-8 6-14-4-4-21 8z"
  bowl              | ""                                      | "M-22 1q-1-25 22-25t22 25l-5-1-1-9h-32l-1 9z"
  crop              | "M-21 8q-5-32 21-32t21 32z"             | "M-20 3q-2-26 20-26t20 24l-5-13Q0-5-16-7z"
  bun               | "M-9-20a10 9 0 1 1 18 0z"               | "M-21 4q-2-26 21-26t21 26Q14-12 0-13-14-12-21 4z"
  balding           | "M-21 5q-3-14 4-18L0 0l17-13q7 4 4 18z" | ""
}

pub type Garment = jumper | stripes | dress | waistcoat | dungarees
pub type Extra = glasses | moustache | scarf

pub data Look {
  hairstyle: Hairstyle,
  hair: Literal,
  skin: Literal = "#efc5a2",
  garment: Garment,
  // This is also the color of the person's name in the album.
  color: Literal,
  trousers: Literal = "#4a5568",
  extra: Extra? = none,
}

pub table look_of(person: Person) -> Look {
  :ruth  => Look { hairstyle: :bob, hair: "#4a2f22", garment: :dress, color: "#a8432f" }
  :danny => Look { hairstyle: :mop, hair: "#2f241f", garment: :jumper, color: "#4d6b3c" }
  :josie => Look { hairstyle: :plaits, hair: "#9a5226", garment: :dungarees, color: "#946612" }
  :kit   => Look { hairstyle: :tuft, hair: "#c2924a", garment: :stripes, color: "#3f6a8c" }
  :felix => Look { hairstyle: :curls, hair: "#c4501f", garment: :stripes, color: "#0d7377" }
  :nell  => Look { hairstyle: :bunches, hair: "#2a1d1a", garment: :dress, color: "#c03a6b" }
  :gus   => Look { hairstyle: :parted, hair: "#5d4632", garment: :waistcoat, color: "#5a4a9c", extra: :moustache }
  :iris  => Look { hairstyle: :long, hair: "#e2c682", garment: :dress, color: "#2f55b5", extra: :scarf }
  :otto  => Look { hairstyle: :bowl, hair: "#3a2a20", garment: :jumper, color: "#b8500c", extra: :glasses }
  :vera  => Look { hairstyle: :crop, hair: "#1f1a1c", garment: :dungarees, color: "#7d2a5c" }
}

pub const mum = Look { hairstyle: :bun, hair: "#7d6a5c", garment: :dress, color: "#9a8a9e" }

pub const dad = Look {
  hairstyle: :balding,
  hair: "#8a8178",
  garment: :waistcoat,
  color: "#7c6a52",
  trousers: "#5b5148",
  extra: :glasses,
}

// You look like Vera, who would have been your twin.
pub const you = Look { ..look_of(:vera), color: "#d9a03a" }
