// Phrases that several screens use.
import locale
import ../../share/money { Money }
import ../../src/dinners { Overview, Seat }

pub fn dollars(amount: Money) -> Text { locale.money(amount, "USD") }
pub fn portions(count: Int) -> Text { count.with_noun("portion", "portions") }

pub fn name_of(seat: Seat) -> Text {
  if seat.is_me { "{seat.name} (you)" } else { seat.name }
}

pub fn summary(overview: Overview) -> Text {
  terms = overview.terms
  "{overview.restaurant.name} · {locale.date(terms.day)} · {dollars(terms.budget)} budget"
}
