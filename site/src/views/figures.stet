// A figure that can be touched, and the ranking of its ingredients that opens when it is.
import widgets/floating
import widgets/menus
import ../food_draft { FoodDraft }
import ../rules/figure { Contribution, Figure }
import ../rules/food { Food }
import ./food_form { edit_food }

// A ranking can cover the panel's footnotes, so it repeats one that casts doubt on its figures.
pub view FigureButton(figure: Figure, title: Str, footnote: Str? = none) {
  <menus.Popover
    class="figure plain"
    class.incomplete={figure.is_incomplete()}
    aria-label="{title}: {figure.text()}"
    popup_label={title}
    popup_class="ranking-popover screen-only"
    placement={floating.Placement { align: :end }}
  >
    view label() { {figure.text()} }
    <Ranking figure={figure} title={title} footnote={footnote}/>
  </menus.Popover>
}

view Ranking(figure: Figure, title: Str, footnote: Str?) {
  sources = figure.ranking.filter(it => it.amount > 0)
  others = figure.ranking.filter(it => it.amount == 0).map(it => it.name)

  <div class="ranking">
    <h3><span>{title}</span><span>{figure.text()}</span></h3>
    if footnote is some(note) { <p class="doubt">{note}</p> }
    if figure.is_incomplete() { <Gaps figure={figure}/> }
    if not sources.is_empty() {
      <ol>
        for i, source in sources key i { <Bar figure={figure} source={source}/> }
      </ol>
    }
    if not others.is_empty() { <p class="none-from">"None from: {others.join(" · ")}"</p> }
    if figure.ranking.is_empty() and not figure.is_incomplete() {
      <p class="none-from">"There are no ingredients yet."</p>
    }
  </div>
}

view Bar(figure: Figure, source: Contribution) {
  percent = figure.percent_of(source.amount)
  amount = figure.subject.text_of(source.amount)

  <li>
    <span class="name">{source.name}</span>
    <b>
      {if amount == figure.subject.text_of(0) { "trace" } else { amount }}
    </b>
    <small>
      if percent < 0.5 { "<1%" } else { "{percent.to_fixed(0)}%" }
    </small>
    <span class="track"><span class="bar" style.width="{percent.round()}%"></span></span>
  </li>
}

view Gaps(figure: Figure) {
  fn fill_in(food: Food) {
    :nutrient(nutrient) = figure.subject else return
    menus.close_popover()
    edit_food(FoodDraft.of(food), nutrient: nutrient)
  }

  <div class="gaps">
    <p>"This total is incomplete. It has no figure for:"</p>
    <ul>
      for i, food in figure.missing key i {
        <li>
          <b>{food.name}</b>
          <button class="link" aria-label="Fill in {food.name}" on.click={fill_in(food)}>
            "Fill in"
          </button>
        </li>
      }
      for i, text in figure.waiting key i { <li><b>{text}</b><small>"Waiting"</small></li> }
    </ul>
  </div>
}
