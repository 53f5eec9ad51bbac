import ../../share/panel_size { PanelSize }

// Keep the default for `chosen` in a var or the address. If it followed `offered`, someone else's
// change to the catalog would change what a form is about to save.
pub view SizePicker(offered: [PanelSize], chosen: PanelSize?, on.pick: PanelSize) {
  <fieldset class="size-picker">
    <legend>"Size"</legend>
    for size in with_chosen(offered, chosen) key size.label() {
      <label class="choice">
        <input type="radio" name="size_choice" checked={size == chosen} on.change={on.pick(size)}/>
        {size.label()}
        if not offered.has(size) { " (no longer offered)" }
      </label>
    }
  </fieldset>
}

fn with_chosen(offered: [PanelSize], chosen: PanelSize?) -> List<PanelSize> {
  if chosen is some(size) and not offered.has(size) { (offered + [size]).sorted() } else { offered }
}
