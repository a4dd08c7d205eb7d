// The field that narrows a list of messages to what one district hears.
import ../looking
import ../rules/weather { District }

pub view ListenerField() {
  <label class="listener">
    "As heard in"
    <select value={looking.listener} on.change={looking.listen_in(value)}>
      <option value="">"Every district"</option>
      for district in District.all { <option value={district.name}>{district.label}</option> }
    </select>
  </label>
}
