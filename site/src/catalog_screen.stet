// Where assistants keep the sizes that the studio offers.
import icons { Icon }
import ../../share/panel_size { PanelSize }
import ../../src/sizes
import ./layout { Field, Shell }

view CatalogScreen() at "/catalog" in Shell {
  live offered = await Server.sizes.list()

  <title>"Catalog"</title>
  <header>
    <hgroup><h1>"Catalog"</h1><p>"What the studio's panels are made of."</p></hgroup>
  </header>
  <Sizes offered={@offered}/>
}

view Home() at "/" in Shell { <h1>"Bottega"</h1> }

view Sizes(offered: [PanelSize]) {
  <section>
    <h2>"Sizes"</h2>
    if offered.is_empty() {
      <p class="empty">"Add a size, so that students can order it."</p>
    }
    <ul class="size-chips">
      for size in offered key size.label() {
        <li>
          {size.label()}
          <button
            class="ghost icon small"
            aria-label="Stop offering {size.label()}"
            on.click={await Server.sizes.remove(size)}
          >
            <Icon name={icons.x}/>
          </button>
        </li>
      }
    </ul>
    <form
      class="row inline-form"
      on.submit={
        await Server.sizes.add(form)
        form.reset()
      }
    >
      <Field label="Width in cm" name="width" inputmode="numeric" required/>
      <Field label="Height in cm" name="height" inputmode="numeric" required/>
      <button>"Add size"</button>
    </form>
  </section>
}
