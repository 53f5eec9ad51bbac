// The studio's recipe book, which everyone can read.
import ../../src/finishes { ListedFinish }
import ./drawings { CoatName, PanelPicture }
import ./layout { Shell }
import ./words

view FinishesScreen() at "/finishes" in Shell {
  live all_finishes = await Server.finishes.list()

  <title>"Finishes"</title>
  <header>
    <hgroup><h1>"Finishes"</h1><p>"Each is a sequence of coats, from the wood outward."</p></hgroup>
  </header>
  if @all_finishes.is_empty() {
    <p class="empty">"The studio hasn't added any finishes yet."</p>
  }
  <ul class="cards">
    for finish in @all_finishes key finish.choice.id { <FinishCard finish={finish}/> }
  </ul>
}

view FinishCard(finish: ListedFinish) {
  live drying_days = finish.coats.sum(kind => Int(kind.drying_days))

  <li class="card finish">
    <div class="pictured">
      <PanelPicture tones={finish.coats.map(kind => kind.tone)}/>
      <div>
        <h2>{finish.choice.name}</h2>
        <p class="total">
          "{words.coats(finish.coats.size)}, {words.days(@drying_days)} from bare wood"
        </p>
        <p class="muted">{finish.description}</p>
      </div>
    </div>
    <ol class="recipe">
      for i, kind in finish.coats key i {
        <li>
          <CoatName name={kind.name} tone={kind.tone}/>
          <small>{words.drying_time(kind.drying_days)}</small>
        </li>
      }
    </ol>
  </li>
}
