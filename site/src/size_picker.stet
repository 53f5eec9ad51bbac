import ../../share/panel_size { PanelSize }

pub view SizePicker(offered: [PanelSize], chosen: PanelSize, on.pick: PanelSize) {
  <fieldset class="size-picker">
    <legend>"Size"</legend>
    for size in offered key size.label() {
      <label class="choice">
        <input type="radio" name="size_choice" checked={size == chosen} on.change={on.pick(size)}/>
        {size.label()}
      </label>
    }
  </fieldset>
}
