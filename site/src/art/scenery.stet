// The background of each anecdote's snapshot, which is 300 by 200.
import ../rules/parts { Anecdote }

pub view Scenery(anecdote: Anecdote) {
  match anecdote {
    :greenhouse => <Greenhouse/>
    :christening => <Church/>
    :drought => <Reservoir/>
    :snow => <Snow/>
    :seaside => <Road/>
    :rocket => <Shed/>
    :pond => <Pond/>
    :comet => <Hilltop/>
    :wedding => <Marquee/>
    :goose => <DiningRoom/>
    :ward => <Ward/>
    :ashes => <Cove/>
  }
}

// Whatever stands between the people and the camera.
pub view Foreground(anecdote: Anecdote) {
  match anecdote {
    :christening => <Font/>
    :seaside => <Car/>
    :comet => <Blankets/>
    :goose => <DinnerTable/>
    :ward => <Bed/>
    :ashes => <Boat/>
    else => {}
  }
}

view Land(sky: Literal, ground: Literal, horizon: Int) {
  <rect width="300" height="200" fill={sky}/>
  <rect y={horizon} width="300" height={200 - horizon} fill={ground}/>
}

view Specks(count: Int, height: Int, size: F64) {
  for i in 0..count {
    <circle
      cx={i * 113 % 300}
      cy={i * i * 31 % height}
      r={size * F64(2 + i % 3) / 3.0}
      fill="#fff"
    />
  }
}

view Greenhouse() {
  <Land sky="#cfe0dc" ground="#9aae66" horizon={128}/>
  <path d="M0 128V96q40-22 75 0t70 4v28z" fill="#6d8450"/>
  <path d="M140 140V72l62-40 62 40v68z" fill="#b5d2cc" stroke="#fbf6e8" stroke-width="4"/>
  <path
    d="M171 52v88M202 32v108M233 52v88M140 72h124M140 106h124"
    stroke="#fbf6e8"
    stroke-width="2.5"
  />
  <path d="M216 76l4 8 10-4-5 9 6 8-10-1-3 8-4-9-9 2 6-8-6-8 9 2z" fill="#33423f"/>
  <path d="M165 120q15-50 48-32" fill="none" stroke="#fff" stroke-dasharray="3 4"/>
  <circle cx="218" cy="89" r="3.5" fill="#c0392b"/>
  <path d="M158 160l16 22" stroke="#e4c58a" stroke-width="7" stroke-linecap="round"/>
  <path d="M238 176q28-52 66-10v10z" fill="#6b513a"/>
}

view Church() {
  <Land sky="#b9ae9c" ground="#8d7c68" horizon={150}/>
  for window in 0..3 {
    <g transform="translate({28 + 96 * window} 0)" stroke="#5c5347">
      <path
        d="M0 112V50q4-26 26-38 22 12 26 38v62z"
        fill="hsl({215 - 175 * (window % 2)} 45% 62%)"
        stroke-width="4"
      />
      <path d="M26 12v100M0 50l52 40M52 50L0 90M0 70h52"/>
    </g>
  }
}

// The baby is drawn behind this, so that only its head shows above the lace.
view Font() {
  <path d="M140 152h20v28l12 10h-44l12-10zM118 132h64l-10 22h-44z" fill="#ddd5c2" stroke="#8d8270"/>
  <path d="M139 113q11 6 22 0l8 34-6-3-5 6-7-4-7 4-6-6-7 3z" fill="#fffdf6"/>
}

view Reservoir() {
  <Land sky="#f0dcae" ground="#c4a070" horizon={116}/>
  <circle cx="250" cy="34" r="18" fill="#fff6d8"/>
  <path d="M0 116q80-34 160-10t140-6v16z" fill="#b5ae78"/>
  <path d="M46 150V78h10v8h10v-8h10v8h10v-8h10v72zM96 150v-34l22-8 8 20 14 4v18z" fill="#8c8272"/>
  <path d="M64 122v-14q7-12 14 0v14z" fill="#4c463c"/>
  <path
    d="M0 170l30-6 22 12 36-8 14 20M52 176l-8 24M200 140l24 10 36-6 40 12M224 150l-6 14"
    fill="none"
    stroke="#9c7b50"
  />
  <path d="M196 150q12-10 22 0l7-5v10l-7-5q-10 10-22 0z" fill="#6d8450"/>
}

view Snow() {
  <Land sky="#b4c3d2" ground="#f4f6f8" horizon={118}/>
  <path d="M0 118q70-44 150-14t150-10v24z" fill="#dfe6ee"/>
  <path
    d="M14 104v48M88 104v48M14 112l40 8v36l-40-10M14 128l40 10M14 146l40-26M88 114h60M88 132h60"
    fill="none"
    stroke="#6b513a"
    stroke-width="3"
  />
  <path d="M182 178v10M198 178v10" stroke="#3a2a24" stroke-width="3"/>
  <ellipse cx="190" cy="173" rx="15" ry="10" fill="#fffaf0" stroke="#c9c2b2"/>
  <ellipse cx="176" cy="166" rx="6" ry="5" fill="#3a2a24"/>
  <path d="M272 186v-44" stroke="#c79a5a" stroke-width="3"/>
  <ellipse cx="272" cy="138" rx="5" ry="8" fill="#c79a5a"/>
  <Specks count={44} height={190} size={1.6}/>
}

view Road() {
  <Land sky="#c6dde6" ground="#8f8c86" horizon={140}/>
  <path d="M0 140v-26q90-26 180 0t120-4v30z" fill="#9aae66"/>
  <path d="M0 190h300" stroke="#f3ead6" stroke-width="3" stroke-dasharray="24 18"/>
  <path d="M12 146V96h22v50z" fill="#c0392b"/>
  <path d="M16 102h14v12H16z" fill="#f3ead6"/>
  <circle cx="23" cy="86" r="9" fill="#f2cd5c"/>
  <path d="M108 132l10-50h112l24 50z" fill="#a9bfc2"/>
}

view Car() {
  <path d="M108 168h180v19H108z" fill="#5f5c58"/>
  <path
    d="M108 132l10-50h112l24 50M176 82v50"
    fill="none"
    stroke="#d9973a"
    stroke-width="7"
    stroke-linejoin="round"
  />
  <path d="M102 126h160q28 2 30 20v24H100z" fill="#d9973a"/>
  <path d="M136 78V62h48v16zM188 78V68h30v10z" fill="#7a5238"/>
  <path d="M96 166h200" stroke="#e8e4da" stroke-width="5"/>
  <g fill="#e8e4da" stroke="#2f2a28" stroke-width="9">
    <circle cx="138" cy="172" r="11"/><circle cx="254" cy="172" r="11"/>
  </g>
}

view Shed() {
  <Land sky="#2a2c4a" ground="#414a3a" horizon={146}/>
  <Specks count={20} height={110} size={0.9}/>
  <circle cx="190" cy="96" r="84" fill="#f08a30" opacity=".22"/>
  <path
    d="M146 96q-10-30 10-52 0 20 12 22-2-34 24-54-4 30 12 42 8-8 8-22 34 30 22 64z"
    fill="#ee7a28"
  />
  <path d="M166 96q2-22 14-26 4 8 8 6 2-14 10-20 20 18 18 40z" fill="#f9d05a"/>
  <path d="M144 150V98l46-20 46 20v52z" fill="#54392a"/>
  <path d="M180 108h22v20h-22z" fill="#f9d05a"/>
  <path d="M186 116l-30 10 2 7 30-10zM158 125l-10-6-2 20 12-6z" fill="#c9c4ba"/>
}

view Pond() {
  <Land sky="#d8dde0" ground="#eef1f2" horizon={100}/>
  <path
    d="M200 100V48m0 30l-18-20m18 8l16-22M82 100V62m0 22l12-14m-12 4l-10-14"
    stroke="#6f665a"
    stroke-width="3"
  />
  <ellipse cx="150" cy="152" rx="128" ry="36" fill="#b2cfdc"/>
  <path
    d="M130 166l-26 6-14-6M130 166l20 10 24-2M130 166l-8-20-22-8M150 176l2 10"
    fill="none"
    stroke="#fff"
  />
  <path
    d="M160 160v-20h24l4-12 12 2 6 8-12 2v20h-5v-10h-23v10zM160 142l-7 8"
    fill="#7a5238"
    stroke="#7a5238"
    stroke-width="2"
    stroke-linejoin="round"
  />
  <path d="M72 140q8 10 18 0v-10q-8-2-6 8z" fill="#fffaf0"/>
  <path d="M90 130l6 2-6 2z" fill="#d9973a"/>
}

view Hilltop() {
  <rect width="300" height="200" fill="#1f2848"/>
  <Specks count={46} height={140} size={1.0}/>
  <path d="M166 44L262 8l8 22z" fill="#dfe8ff" opacity=".35"/>
  <circle cx="166" cy="44" r="4.5" fill="#f2f6ff"/>
  <path d="M226 200v-84l34-26 40 26v84z" fill="#141a30"/>
  <path d="M243 116h36v46h-36z" fill="#e0b866"/>
  <path d="M0 156q110-22 220 20l80 14v10H0z" fill="#34483e"/>
}

view Blankets() {
  <path d="M134 130q16-6 32 0l16 60h-64z" fill="#a8553f"/>
  <path d="M131 143h38M128 156h44M124 169h52M121 181h58" stroke="#e0c58e" stroke-width="5"/>
}

view Marquee() {
  <Land sky="#f1e3d2" ground="#c79f72" horizon={146}/>
  <path
    d="M150-40L0 70M150-40L70 146M150-40l80 186M150-40l150 110"
    stroke="#e0cdb6"
    stroke-width="3"
  />
  for flag in 0..12 {
    <path
      d="M{flag * 25} {30 - (flag - 6) * (flag - 5) * 2 / 3}h20l-10 18z"
      fill={if flag % 2 == 0 { "#d9858f" } else { "#86aeb0" }}
    />
  }
  <path d="M160 172v-36h50v36z" fill="#fffdf6"/>
  <path
    d="M185 136V92M168 122h34M174 108h22"
    stroke="#a8a49c"
    stroke-width="4"
    stroke-linecap="round"
  />
  <path
    d="M185 92q-14-44-46-30M185 92q10-50 44-32M185 92q0-30-6-44"
    fill="none"
    stroke="#e2b94e"
    stroke-width="2"
    stroke-dasharray="4 4"
  />
}

view DiningRoom() {
  <Land sky="#8f5a4c" ground="#5e4434" horizon={160}/>
  <path
    d="M0 14q75 34 150 0t150 6"
    fill="none"
    stroke="#e6c37a"
    stroke-width="5"
    stroke-dasharray="8 3"
  />
  <path d="M232 160V44h52v116z" fill="#232a44" stroke="#e8dcc4" stroke-width="5"/>
  <path d="M20 40l18 36h-8l18 36H36l18 40h-68l18-40h-10l16-36H2z" fill="#3f5e42"/>
  <path
    d="M20 70h.1M30 104h.1M8 124h.1M34 138h.1"
    stroke="#e6c37a"
    stroke-width="7"
    stroke-linecap="round"
  />
}

view DinnerTable() {
  <path d="M152 70q0-20 16-20t16 20zM168 51a4 4 0 1 1 .1 0z" fill="#e6c37a"/>
  <path d="M36 146h176l8 54H28z" fill="#f6efe0"/>
  <ellipse cx="122" cy="150" rx="32" ry="6" fill="#c9c4ba"/>
  <path d="M98 148q2-24 26-22 20 2 22 22zM136 136l14-14 4 4-10 16z" fill="#b06a2c"/>
  <path d="M52 160h26M170 160h26" stroke="#d5cdbb" stroke-width="7" stroke-linecap="round"/>
}

view Ward() {
  <Land sky="#c5d6c8" ground="#a9ab9c" horizon={156}/>
  <path d="M90 22h80v62H90z" fill="#e9f1f2" stroke="#fbf6e8" stroke-width="5"/>
  <path d="M130 22v62" stroke="#fbf6e8" stroke-width="3"/>
  <path d="M212 0v156" stroke="#8fb0b4" stroke-width="22"/>
  <path d="M212 0v156" stroke="#7a9ca2" stroke-width="3"/>
}

view Bed() {
  <path d="M70 112v80M196 134v58" stroke="#e8e4da" stroke-width="5" stroke-linecap="round"/>
  <ellipse cx="92" cy="140" rx="20" ry="11" fill="#fffdf6"/>
  <circle cx="94" cy="129" r="11" fill="#efc5a2"/>
  <path d="M88 129q2 2 4 0M97 129q2 2 4 0" fill="none" stroke="#3a2a24"/>
  <path d="M72 146q30-16 60-8t62 4v32H72z" fill="#9db4cc"/>
}

view Cove() {
  <Land sky="#c3ced2" ground="#5f8a96" horizon={112}/>
  <path d="M0 112V56l26 4 18 22 26 8 12 22z" fill="#7d8570"/>
  <path
    d="M206 30q7-8 12 0 5-8 12 0M246 48q5-6 9 0 4-6 9 0"
    fill="none"
    stroke="#fff"
    stroke-width="2"
  />
}

view Boat() {
  <path d="M44 144q106 14 216-4l-26 46H66z" fill="#8f3a26"/>
  <path d="M44 144q106 14 216-4" fill="none" stroke="#f3ead6" stroke-width="5"/>
  <path d="M0 180q25-12 50 0t50 0 50 0 50 0 50 0 50 0v20H0z" fill="#4d7682"/>
}
