// The calendar, with what a press is worth in each month.
import ./game
import ./words

pub view Calendar() {
  <section class="calendar" aria-label="Calendar">
    <p class="caption">"One pair released in this month becomes this many by the fair"</p>
    <ol>
      for month in 0..game.order.months() { <Month month={month}/> }
    </ol>
  </section>
}

view Month(month: Int) {
  live name = words.month_name(month, game.order.months())
  live is_now = game.phase == :running and month == game.warren.month
  live is_past = game.phase == :parade or month < game.warren.month
  live is_pressed = game.warren.pressed.get(month) == true

  <li
    class="month family-{game.family_number(month)}"
    class.past={@is_past}
    class.pressed={@is_pressed}
    aria-current={if @is_now { "date" } else { none }}
  >
    <span class="name">{@name.first_bytes(3)}</span>
    <span class="worth">{game.order.worths[month]}</span>
    if @is_now { <Sand/> }
  </li>
}

// This is a view of its own, since it's the only thing that changes in every frame.
view Sand() {
  <span class="sand" style.width="{(1.0 - game.month_gone) * 100.0}%"></span>
}
