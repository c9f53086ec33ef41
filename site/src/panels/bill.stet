// What the plan costs, against the prices that earn stars.
import ../state/desk
import ../words/names { dollars, stars }

pub view Bill() {
  live cost = desk.plan.cost()

  <section class="bill">
    <header>
      <h2>"Cost"</h2>
      <strong id="cost">{dollars(@cost)}</strong>
    </header>
    <Target star_count={2} limit={desk.level.budget} cost={@cost}/>
    <Target star_count={3} limit={desk.level.thrifty} cost={@cost}/>
  </section>
}

view Target(star_count: Int, limit: Int, cost: Int) {
  <p class="target" class.over={cost > limit}>
    <Stars count={star_count}/>
    <span class="limit">"up to {dollars(limit)}"</span>
    <span class="margin">
      if cost > limit { "{dollars(cost - limit)} over" } else { "{dollars(limit - cost)} left" }
    </span>
  </p>
}

pub view Stars(count: Int) {
  <span class="stars" role="img" aria-label={count.with_noun("star", "stars")}>{stars(count)}</span>
}
