// How uneven the plan is, in all and by each measure.
import icons { Icon }
import ./analysis
import ./balance { Measure }
import ./study

pub view BalanceTile() {
  live imbalance = analysis.balance.imbalance()

  <section class="tile balance">
    <header>
      <h2>"Imbalance"</h2>
      <strong class="imbalance" class.success={@imbalance == 0}>"{@imbalance}"</strong>
      if analysis.scope is not none { <p class="scope">"The whole study"</p> }
      <p>"Lower is better, and 0 is fully even."</p>
    </header>
    <dl>
      for measure in Measure.all {
        if measure == :sessions and not study.setup.balances_sessions { continue }
        uneven = analysis.balance.of(measure)
        <div tabindex="0" data-tip={measure.meaning}>
          <dt>{measure.label}</dt>
          // The bar fills ever more slowly, so that any number fits.
          <dd class="gauge"><span style.width="{100 * uneven / (uneven + 10)}%"></span></dd>
          <dd class="figure" class.success={uneven == 0}>
            if uneven == 0 { <Icon name={icons.check}/> }
            "{uneven}"
          </dd>
        </div>
      }
    </dl>
    <ul class="legend" aria-label="Colors in the tables">
      <li class="is-under">"too few"</li>
      <li class="is-fair">"even"</li>
      <li class="is-over">"too many"</li>
    </ul>
  </section>
}
