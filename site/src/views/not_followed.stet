// Warns of the names that can't be followed to their end, and leads to the missing records' forms.
import icons { Icon }
import ../advice
import ../move { Move }
import ./parts { link_to_record }

pub view NotFollowed(id: Int, move: Move) {
  warning = advice.not_followed_warning(move) else return

  <div class="finding caution not-followed">
    <Icon name={icons.triangle_alert}/>
    <div>
      <p>{warning}</p>
      for missing in move.missing_records() key missing {
        <a href={link_to_record(id, missing.name)}>"Give the record for {missing.name}"</a>
      }
    </div>
  </div>
}
