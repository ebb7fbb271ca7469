// Chooses which of a unit's words goes with a number. Each rule is named after one of the languages
// that follow it.

import ./terms { Term }

pub type PluralRule = english | french | czech | polish | russian

pub type Form = singular | few | plural

pub fn form_for(term: Term, rule: PluralRule) -> Form {
  last_digit = term.whole % 10
  is_teen = 10 <= term.whole % 100 <= 19
  match rule {
    _ if term.is_one() => :singular
    :french if term.whole < 2 => :singular
    :czech | :polish | :russian if term.billionths != 0 => :few
    :czech if 2 <= term.whole <= 4 => :few
    :polish | :russian if 2 <= last_digit <= 4 and not is_teen => :few
    :russian if last_digit == 1 and not is_teen => :singular
    else => :plural
  }
}
