import ../../share/panel_size { PanelSize }
import ../../src/finishes { ListedFinish }
import ./drawings { PanelPicture }

// A finish to choose, as a card with a radio button. The children go under its name and `detail`.
pub view FinishOption(
  finish: ListedFinish,
  size: PanelSize,
  detail: Str,
  is_chosen: Bool,
  on.pick,
  children: view(),
  is_disabled: Bool = false,
  ...label,
) {
  <label class="finish-option" ...>
    <PanelPicture tones={finish.coats.map(kind => kind.tone)} size={size}/>
    <span class="about">
      <strong>{finish.choice.name}</strong>
      <small class="muted">{detail}</small>
      children()
    </span>
    <input
      type="radio"
      name="finish_choice"
      aria-label={finish.choice.name}
      checked={is_chosen}
      disabled={is_disabled}
      on.change={on.pick()}
    />
  </label>
}
