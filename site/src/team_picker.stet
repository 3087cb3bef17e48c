// A choice of one team, as a form's `team_id`.
import ../../src/directory { Choice }

// `note` draws whatever else the person should know before they choose a team.
pub view TeamPicker(legend: Str, choices: [Choice], note: view(Choice), on.pick: Text) {
  <fieldset class="team-picker" name="team_id">
    <legend>{legend}</legend>
    for choice in choices {
      <label>
        <input
          type="radio"
          name="team_id"
          value={choice.id}
          aria-label={choice.name}
          required
          disabled={not choice.is_available}
          on.change={on.pick(choice.id)}
        />
        <span>
          <strong>{choice.name}</strong>
          <small>{choice.remit}</small>
          if choice.is_available {
            note(choice)
          } else {
            <span class="badge">"No agent available"</span>
          }
        </span>
      </label>
    }
  </fieldset>
}
