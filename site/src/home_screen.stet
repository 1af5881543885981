// The first screen, which lists the dinners that someone hosts or has a seat at.
import icons { Icon }
import locale
import ../../src/dinners { Overview }
import ./layout { Shell }

view HomeScreen() at "/" in Shell {
  live mine = await Server.dinners.list()

  <title>"Your dinners"</title>
  <header>
    <h1>"Your dinners"</h1>
    <a class="button primary" href="/new-dinner"><Icon name={icons.plus}/>"Host a dinner"</a>
  </header>
  if @mine.is_empty() {
    <div class="empty">
      <Icon name={icons.utensils}/>
      <h2>"Nothing is on the table yet"</h2>
      <p>"Host a dinner, or open the link that a friend has sent you."</p>
    </div>
  }
  <div class="tiles">
    for overview in @mine { <DinnerTile overview={overview}/> }
  </div>
}

view DinnerTile(overview: Overview) {
  <a class="card stack" href="/dinners/{overview.id}">
    <div class="row">
      <small class="muted">{locale.date(overview.terms.day)}</small>
      <StageBadge overview={overview}/>
    </div>
    <h2>{overview.terms.title}</h2>
    <p>{overview.restaurant.name}</p>
    <small class="muted">
      if overview.is_host { "You're hosting" } else { "{overview.host} is hosting" }
      " · {overview.head_count} eating"
    </small>
  </a>
}

pub view StageBadge(overview: Overview) {
  if overview.is_final {
    <span class="badge success">"Final"</span>
  } else {
    <span class="badge primary">"Open"</span>
  }
}
