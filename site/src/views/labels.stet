// Small pieces that several views share.
import icons { Icon }
import ../art/figure { Head }
import ../art/looks { look_of }
import ../game
import ../rules/character { Character }
import ../rules/parts { Streak }
import ../rules/people { Person }
import ../words/manners { streak_name }

pub view Name(person: Person) {
  <b class="name" style.color={look_of(person).color}>{person.called}</b>
}

pub view StreakTag(streak: Streak) {
  <span class="streak" class.burden={streak.is_burden}>
    <Icon name={if streak.is_burden { icons.weight } else { icons.feather }}/>
    {streak_name(streak)}
  </span>
}

// A person's face, which is as faint as they are.
pub view Cameo(character: Character) {
  <svg class="cameo" viewBox="-32 -33 64 64" aria-hidden="true">
    <g opacity="{game.cast.presence(character.person)}%">
      <Head look={look_of(character.person)} age={30} streak={character.manner()}/>
    </g>
  </svg>
}
