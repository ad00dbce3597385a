import ./clock { Day, days_in_week }

// Money is in whole naira.
pub const text_price = 6

pub data Allowance { limit: Size, spent: Size } where spent <= limit

// Each day has its own allowance, and what isn't spent doesn't carry over.
pub type Budget { pub readonly days: List<Allowance> }
  claim @days.size == days_in_week

pub fn Budget.new(daily_limit: Size) -> Budget {
  claim every day in result.days { day.limit == daily_limit and day.spent == 0 }

  Budget { days: List.filled(days_in_week, Allowance { limit: daily_limit, spent: 0 }) }
}

pub fn Allowance.texts_left(self) -> Int {
  claim @spent + result * text_price <= @limit < @spent + (result + 1) * text_price

  (@limit - @spent) / text_price
}

pub fn Budget.total_spent(self) -> Int { @days.sum(day => day.spent) }

pub fn Budget.pay_for_text(edit self, today: Day) -> Bool {
  claim result == (old @days[today].spent + text_price <= old @days[today].limit)
  claim every day in 0..days_in_week { @days[day].limit == (old @days)[day].limit }

  if @days[today].texts_left() == 0 { return false }
  @days[today].spent += text_price
  true
}

// Sets the limit for today and the days after. Money can't be unspent, so a day's limit stops at
// what has already gone.
pub fn Budget.set_limit(edit self, limit: Size, today: Day) {
  claim every day, was in old @days {
    @days[day].spent == was.spent
      and @days[day].limit == if day < today { was.limit } else { max(limit, was.spent) }
  }

  for day in today..days_in_week { @days[day].limit = max(limit, @days[day].spent) }
}
