// The weeks that tests start from.
import ../city/city { City, Customer }
import ../city/routine { Diary }
import ../console/texting { TextingRules }
import ../rules/update { Stage, Update }
import ./week { Week }

pub const lagos = City(1)
pub const tuesday_at_11 = 1440 + 660

// The week as it stands when the page opens.
pub fn opening_week(daily_limit: Size = 600) -> Week {
  var week = Week(lagos, daily_limit)
  week.run_until(tuesday_at_11)
  week
}

// `news` has each update's order, stage and minute. Each of up to four orders has a phone of its
// own that never has data, and nothing is lost. The clock hasn't started.
pub fn sleepers(
  news: [(Size, Stage, Int)],
  daily_limit: Size,
  take rules: TextingRules = TextingRules(),
) -> Week {
  asleep = lagos.customers[..4].map(it => Customer { ..it, diary: Diary.steady(:data_off) })
  updates = news
    .map(((order, stage, created_at)) => Update { order, phone: order, stage, created_at })
    .sorted_by(update => update.created_at)
  Week(City { seed: 1, customers: asleep, updates, loss_rate: 0.0 }, daily_limit, rules)
}
