// A planner for the orders in which a panel smells its samples.
import icons { Icon }
import ./orders_screen { OrdersScreen }

view Page() {
  <div class="app">
    <header class="top-bar">
      <span class="wordmark"><Icon name={icons.flower_2}/>"Smelling Panel Orders"</span>
    </header>
    <main><OrdersScreen/></main>
  </div>
}
