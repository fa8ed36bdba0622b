// Small pieces that several views share.
import icons { Icon }
import ../art/looks { look_of }
import ../rules/parts { Streak }
import ../rules/people { Person }
import ../words/manners { streak_name }

pub view Name(person: Person) {
  <b class="name" style.color={look_of(person).color}>{person.called}</b>
}

pub view StreakTag(streak: Streak) {
  <span class="streak" class.burden={streak.is_burden}>
    <Icon name={if streak.is_burden { icons.weight } else { icons.feather }}/>
    {streak_name(streak)}
  </span>
}
