// The reunion: a long table in the garden at dusk, with Mum in the middle.
import ../rules/cast { Cast }
import ../rules/character { Character }
import ../rules/people { Person }
import ../rules/seating { seating }
import ../words/voice { names }
import ./figure { Figure }
import ./looks { Look, look_of, mum, you }
import ./portrait { PearTree }

const year = 2003
const width = 1000

pub view Party(cast: Cast) {
  seats = seating(cast)
  spacing = min(150, 920 / seats.size)
  first = (width - spacing * (seats.size - 1)) / 2
  size = if seats.size > 8 { 1.15 } else { 1.4 }

  <svg
    class="party"
    viewBox="0 0 {width} 380"
    role="img"
    aria-label="At the table: Mum, {names(cast.remaining())}"
  >
    <Dusk/>
    for i, seat in seats key i {
      <g transform="translate({first + spacing * i} 300) scale({size}) translate(0 66)">
        match seat {
          :mum => <Figure look={Look { ..mum, hair: "#e4e0da" }} age={70} streak={none}/>
          :you => <g class="you" style.filter="blur(2px)" transform="skewX(8)">
            <Figure look={you} age={38} streak={:funny}/>
          </g>
          :guest(guest) => <Diner cast={cast} guest={guest}/>
          :empty_chair(sibling) => <EmptyChair sibling={sibling}/>
        }
      </g>
    }
    <Table from={first - 75} to={width - first + 75}/>
    for i, seat in seats key i {
      <g transform="translate({first + spacing * i} 312)">
        if seat == :mum { <Cake/> } else { <Setting/> }
      </g>
    }
  </svg>
}

view Diner(cast: Cast, guest: Character) {
  person = guest.person

  <g
    class="diner"
    data-person={person.name}
    data-manner={guest.manner().name}
    opacity="{cast.presence(person)}%"
  >
    <Figure look={look_of(person)} age={person.age_in(year, cast.reading)} streak={guest.manner()}/>
  </g>
}

view EmptyChair(sibling: Person) {
  <path
    class="empty-chair"
    data-person={sibling.name}
    d="M-18-40v-84M18-40v-84M-18-118h36M-18-103h36M-18-88h36"
    stroke="#b98c5c"
    stroke-width="5"
    stroke-linecap="round"
  />
}

view Dusk() {
  <linearGradient id="dusk" x2="0" y2="1">
    <stop stop-color="#2b2f58"/>
    <stop offset=".45" stop-color="#8a5f7c"/>
    <stop offset=".7" stop-color="#eba774"/>
  </linearGradient>
  <rect width={width} height="400" fill="url(#dusk)"/>
  <circle cx="820" cy="100" r="3" fill="#ffb08a"/>
  <path d="M0 250q140-50 300-16t330-14 370 8v172H0z" fill="#4a5560"/>
  <PearTree/>
  <path d="M0 284h{width}v116H0z" fill="#4c6244"/>
  <rect width={width} height="400" fill="#1d1f48" opacity=".3"/>
  <path d="M0 20Q500 110 1000 20" fill="none" stroke="#1d1f30" stroke-width="1.5"/>
  for lantern in 1..14 {
    along = F64(lantern) / 14.0
    <g
      transform="translate({1000.0 * along} {30.0 + 180.0 * along * (1.0 - along)})"
      fill="#ffd98a"
    >
      <circle r="20" opacity=".15"/><ellipse rx="8" ry="10"/>
    </g>
  }
}

view Table(from: Int, to: Int) {
  <path d="M{from + 10} 298H{to - 10}L{to} 326H{from}z" fill="#fbf2de"/>
  <path d="M{from} 326H{to}v66H{from}z" fill="#e6d8bd"/>
  <path d="M{from} 366H{to}" stroke="#a8553f" stroke-width="4" stroke-dasharray="12 6"/>
}

view Setting() {
  <ellipse rx="22" ry="6" fill="#fff" stroke="#9db4cc" stroke-width="2"/>
  <path d="M26-26h12q0 13-5 14v10h4v2H27v-2h4v-10q-5-1-5-14z" fill="#c97f7a"/>
}

view Cake() {
  <path d="M-28 4v-24h56V4z" fill="#e9b7b4"/>
  <path d="M-28-20h56v6q-7 8-14 0-7 8-14 0-7 8-14 0-7 8-14 0z" fill="#fffdf6"/>
  for candle in -2..=2 {
    <path d="M{candle * 10} -20v-10" stroke="#86aeb0" stroke-width="2.5"/>
    <ellipse cx={candle * 10} cy="-34" rx="2.2" ry="4" fill="#ffc24a"/>
  }
}
