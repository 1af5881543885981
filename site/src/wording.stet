// How the screens write amounts.
import locale
import ../../share/money { Money }

pub fn dollars(amount: Money) -> Text { locale.money(amount, "USD") }
pub fn portions(count: Int) -> Text { count.with_noun("portion", "portions") }
