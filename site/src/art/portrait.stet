// The family portrait, taken in the back garden in August 1983.
import ../rules/cast { Cast }
import ../rules/character { character_of }
import ../rules/people { Person }
import ./figure { Figure, Shoes }
import ./looks { dad, look_of, mum }

const year = 1983
const terrace = 318
const lawn = 408

// A stranger who has no parts yet can just be made out, on the morning that they ask.
const apparition = 55

// Where someone's feet are.
table spot(person: Person) -> (Int, Int) {
  :gus   => (92, terrace)
  :ruth  => (184, terrace)
  :danny => (456, terrace)
  :felix => (548, terrace)
  :iris  => (132, lawn)
  :josie => (230, lawn)
  :nell  => (320, lawn)
  :kit   => (410, lawn)
  :otto  => (500, lawn)
  :vera  => (590, lawn + 10)
}

pub view Portrait(cast: Cast, newcomer: Person?) {
  shown = Person.all.filter(person => cast.presence(person) > 0 or newcomer == some(person))
  names = shown.map(person => "{person.called}").join(", ")

  <svg
    class="portrait"
    viewBox="0 0 640 440"
    role="img"
    aria-label="The photograph: Mum, Dad, {names}"
  >
    <Garden/>
    <g transform="translate(278 {terrace}) scale(1.15)">
      <Figure look={mum} age={50} streak={none}/>
    </g>
    <g transform="translate(362 {terrace}) scale(1.22)">
      <Figure look={dad} age={53} streak={none}/>
    </g>
    for person in Person.all.sorted_by(it => spot(it).1) {
      <Sitter cast={cast} person={person} is_newcomer={newcomer == some(person)}/>
    }
    <YourShadow/>
    <radialGradient id="vignette" r=".75">
      <stop offset=".45" stop-color="#ffd9a0" stop-opacity=".12"/>
      <stop offset="1" stop-color="#4a2810" stop-opacity=".45"/>
    </radialGradient>
    <rect width="640" height="440" fill="url(#vignette)"/>
  </svg>
}

view Sitter(cast: Cast, person: Person, is_newcomer: Bool) {
  (x, y) = spot(person)
  presence = if is_newcomer and cast.share(person) == 0 {
    apparition
  } else {
    cast.presence(person)
  }

  manner = character_of(cast, person).map(character => character.manner())

  <g transform="translate({x} {y}) scale(1.15)">
    if presence > 0 {
      <g
        class="sitter"
        data-person={person.name}
        class.newcomer={is_newcomer}
        opacity="{presence}%"
      >
        // A stranger casts no shadow until they've been welcomed.
        if not is_newcomer {
          <ellipse cx="6" rx="30" ry="5" fill="#33280f" opacity=".25"/>
        }
        <Figure look={look_of(person)} age={person.age_in(year, cast.reading)} streak={manner}/>
      </g>
    } else if not person.is_stranger {
      <g class="empty-shoes" data-person={person.name}><Shoes/></g>
    }
  </g>
}

view Garden() {
  <rect width="640" height="440" fill="#d5dfd2"/>
  <path d="M0 215q60-35 130-12t110-8v120H0z" fill="#9fae84"/>
  <path d="M222 0H640v310H222z" fill="#c9a184"/>
  for row in 0..19 {
    <path
      d="M{222 + row % 2 * 17} {row * 16 + 8}H640"
      stroke="#a9745a"
      stroke-width="12"
      stroke-dasharray="30 4"
      opacity=".4"
    />
  }
  <path d="M228 0v310" stroke="#6f665a" stroke-width="6"/>
  <path d="M276 62h88v240h-88z" fill="#6f8c84" stroke="#f1e8d2" stroke-width="7"/>
  <path
    d="M276 28h88v34h-88zM450 40h130v120H450z"
    fill="#8b9c9c"
    stroke="#f1e8d2"
    stroke-width="7"
  />
  <path d="M454 44h34q-4 60-34 80zM576 44h-34q4 60 34 80z" fill="#eadbb8"/>
  <path d="M515 40v120M450 92h130M440 165h150" stroke="#f1e8d2" stroke-width="5"/>
  <PearTree/>
  <path d="M0 296h640v34H0z" fill="#cdbf9f"/>
  <path d="M0 330h640v12H0z" fill="#a89878"/>
  <path d="M0 342h640v98H0z" fill="#9aa662"/>
  for tuft in 0..22 {
    <path
      d="M{tuft * 131 % 640} {354 + tuft * 37 % 80}l-3-7m3 7l1-9m-1 9l5-6"
      stroke="#78884a"
      stroke-width="1.5"
    />
  }
}

// It stands on the ground at (40, 300).
pub view PearTree() {
  <path d="M26 300q10-90 0-170l14-4 8 36 40-72 10 6-45 92q-4 60 5 112z" fill="#6b513a"/>
  <g fill="#6d8450">
    <circle cx="10" cy="80" r="70"/>
    <circle cx="90" cy="40" r="72"/>
    <circle cx="170" cy="20" r="52"/>
  </g>
  <g fill="#84995c"><circle cx="40" cy="30" r="48"/><circle cx="128" cy="8" r="40"/></g>
  for pear in 0..9 {
    <path
      d="M{14 + pear * 67 % 170} {10 + pear * 43 % (100 - pear * 67 % 170 / 3)}q-3 0-3 6-5 9 3 10 8-1 3-10 0-6-3-6z"
      fill="#e0c562"
    />
  }
}

// You took the photograph, so this is all that it shows of you.
view YourShadow() {
  <path d="M18 440l8-14 22-6a17 12 0 1 1 26 0l22 6 6 14z" fill="#33280f" opacity=".3"/>
}
