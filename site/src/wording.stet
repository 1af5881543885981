// How the screens write amounts.
import locale
import ../../share/money { Money }

pub fn dollars(amount: Money) -> Text { locale.money(amount, "USD") }
