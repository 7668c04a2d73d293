// Shows a warning, and leads to the forms of any records that would settle it.
import icons { Icon }
import ../warnings { Warning }
import ./parts { link_to_record }

pub view WarningNote(id: Int, warning: Warning) {
  if warning.missing_records.is_empty() {
    <p class="finding caution"><Icon name={icons.triangle_alert}/>{warning.text}</p>
  } else {
    <div class="finding caution not-followed">
      <Icon name={icons.triangle_alert}/>
      <div>
        <p>{warning.text}</p>
        for missing in warning.missing_records key missing {
          <a href={link_to_record(id, missing.name)}>"Give the record for {missing.name}"</a>
        }
      </div>
    </div>
  }
}
