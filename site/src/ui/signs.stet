// The small signs that several panels share.
import icons { Icon }
import ../notes/review { Standing }
import ../story/cast { Character }

pub fn tint_of(character: Character?) -> Text { character?.tint.name else "none" }

// Trouble has a shape as well as a color.
pub view Flag(standing: Standing) {
  <span class="flag is-{standing.name}">
    match standing {
      :clear => <Icon name={icons.check}/>
      :losing_count => <Icon name={icons.list_ordered}/>
      :unclear | :left_open => <Icon name={icons.circle_question_mark}/>
      :misread => <Icon name={icons.triangle_alert}/>
    }
  </span>
}
