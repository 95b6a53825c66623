// The screen where the orders are planned.
import ./board { Board }
import ./study

pub view OrdersScreen() {
  <div class="workbench">
    <section class="orders">
      <header class="screen-head">
        <hgroup>
          <h1>{study.title}</h1>
          <p>"{study.plan.servings.size} of {study.setup.slots().size} positions filled"</p>
        </hgroup>
      </header>
      <Board/>
    </section>
  </div>
}
