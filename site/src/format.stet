// How the page writes each kind of quantity.
import locale
import ../../share/units { currency, Grams, Money }

pub fn money(amount: Money) -> Text { locale.money(amount, currency) }

pub fn grams(weight: Grams) -> Text { "{locale.number(weight, decimals: 1)} g" }
