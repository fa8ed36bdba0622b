// Draws a person of any age, inside an <svg>.
import ../rules/parts { Streak }
import ./looks { Look }
import ./poses { Arm, arms, brows, eyes, mouth }

const ink: Literal = "#3a2a24"
const linen: Literal = "#f3ead6"

// How tall someone is, where a grown person is 1.
fn growth(age: Int) -> F64 { min(0.3 + 0.04 * F64(age), 1.0) }

// The feet are at the origin, and a grown person is about 175 tall. A child's head shrinks less
// than the rest of them.
pub view Figure(look: Look, age: Int, streak: Streak?) {
  height = growth(age)
  width = 0.3 + 0.7 * height
  head_size = 0.7 + 0.3 * height
  neck = "translate(0 {-128.0 * height - 20.0 * head_size}) scale({head_size})"
  (left, right) = arms(streak)

  <g transform={neck}><path d={look.hairstyle.behind} fill={look.hair}/></g>
  <g transform="scale({width} {height})"><Body look={look}/></g>
  <g transform={neck}><Face look={look} age={age} streak={streak}/></g>
  <g transform="scale({width} {height})">
    <g transform="scale(-1 1)"><Sleeve look={look} arm={left}/></g>
    <Sleeve look={look} arm={right}/>
  </g>
}

// A head by itself, about the origin.
pub view Head(look: Look, age: Int, streak: Streak?) {
  <path d={look.hairstyle.behind} fill={look.hair}/>
  <Face look={look} age={age} streak={streak}/>
}

pub view Shoes() {
  <path d="M-3 1v-8h-10q-8 2-8 8zM3 1v-8h10q8 2 8 8z" fill={ink}/>
}

view Body(look: Look) {
  legs = match look.garment {
    :dress => look.skin
    :dungarees => look.color
    else => look.trousers
  }

  <path
    d="M-9-76L-8-6M9-76L8-6"
    stroke={legs}
    stroke-width={if look.garment == :dress { 9 } else { 15 }}
  />
  <Shoes/>
  <path d="M-5-136h10v12h-10z" fill={look.skin}/>
  <path d="M-18-68l-2-50q0-10 14-11 6 6 12 0 14 1 14 11l-2 50z" fill={shirt_color(look)}/>
  match look.garment {
    :jumper => <path
      d="M-8-127q8 9 16 0M-18-71h36"
      fill="none"
      stroke={linen}
      stroke-width="2.5"
      opacity=".6"
    />
    :stripes => <path
      d="M-19-114h38M-19-102h38M-18-90h36M-18-78h36"
      stroke={linen}
      stroke-width="4"
    />
    :dress => {
      <path d="M-18-88h36l11 52q-29 8-58 0z" fill={look.color}/>
      <path d="M0-124l-7 7-6-10 7-3zM0-124l7 7 6-10-7-3zM-19-91h38v4h-38z" fill={linen}/>
    }
    :waistcoat => {
      <path d="M-15-127L0-102l15-25 4 18-1 43-12 3-6-5-6 5-12-3-1-43z" fill={look.color}/>
      <path d="M0-125l3 4-3 19-3-19z" fill={ink}/>
    }
    :dungarees => <path d="M-18-66v-24l6-4v-34h5v16H7v-16h5v34l6 4v24z" fill={look.color}/>
  }
  if look.extra == some(:scarf) {
    <path d="M-11-131q11 6 22 0l2 7-3 2 4 30-9 1-2-28q-9 1-16-5z" fill="#d6352b"/>
  }
}

fn shirt_color(look: Look) -> Literal {
  if look.garment is :waistcoat | :dungarees { linen } else { look.color }
}

view Sleeve(look: Look, arm: Arm) {
  line = "M17-121L{arm.elbow_x} {arm.elbow_y}L{arm.hand_x} {arm.hand_y}"

  <g class="arm" fill="none" stroke-linecap="round" stroke-linejoin="round">
    <path d={line} stroke={ink} stroke-width="11" opacity=".22"/>
    <path d={line} stroke={shirt_color(look)} stroke-width="9.5"/>
    <circle cx={arm.hand_x} cy={arm.hand_y} r="5.5" fill={look.skin}/>
  </g>
}

view Face(look: Look, age: Int, streak: Streak?) {
  <path d="M-18-2a4 4 0 1 0 0 8zM18-2a4 4 0 1 1 0 8z" fill={look.skin}/>
  <circle r="19" fill={look.skin}/>
  <path
    d="M-12 7h.1M12 7h.1"
    stroke="#e0826c"
    stroke-width="7"
    stroke-linecap="round"
    opacity=".4"
  />
  <path d={look.hairstyle.in_front} fill={look.hair}/>
  <g fill="none" stroke={ink} stroke-linecap="round" stroke-linejoin="round">
    <path d={eyes(streak)} stroke-width="3.2"/>
    <path d={brows(streak)} stroke-width="1.2"/>
    <path d="M0 3q2 3-1 3.5" stroke="#c48a68" stroke-width="1.2"/>
    <path d={mouth(streak)} stroke="#7a3328" stroke-width="1.5" fill="#7a3328"/>
    if look.extra == some(:glasses) {
      <path d="M-1.5 0a6 6 0 1 0 0 .1M1.5 0a6 6 0 1 1 0 .1M-2 0h4" stroke-width="1.1"/>
    }
  </g>
  if look.extra == some(:moustache) and age >= 18 {
    <path d="M0 6q-6-1-10 4 6 1 10-1 4 2 10 1-4-5-10-4z" fill={look.hair}/>
  }
}
